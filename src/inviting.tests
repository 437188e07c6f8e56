// An editor's invitations end with her place.
import test_tabs { css }
import server/scenarios { kill, start }
import ./account { signed_in }
import ./main { play }
import ./people { accept, disable, give_role, invited, send_link }

with scenarios, test_tabs

test "an editor who loses her place can't come back by her own invitation" {
  set_time_limit(3m)
  (press, restarts) = (each("Disable", "Make checker", "Take off the team"), each(false, true))
  play(() => {
    (editor, (eve, _)) = (signed_in("editor"), invited("eve", :editor))
    (eve2s, flos) = (send_link(eve, "eve2", :editor), send_link(eve, "flo"))
    accept(send_link(eve, "cy"))
    _ = send_link(eve, "di")
    dis = send_link(editor, "di")
    if restarts {
      kill()
      start([])
    }

    tab = editor.open_tab("/people")
    tab.click("Change eve@example.com")
    tab.click(press)
    expect tab.texts(css(".list strong")) == ["Editor", "eve", "cy", "di"]
    disable(editor, "eve", is_disabled: false)
    give_role(editor, "eve", :editor)
    for code in [eve2s, flos] { expect accept(code) fails e and e.code == "bad-link" }
    accept(dis)
    tab.reload()
    expect tab.texts(css(".list small"))[1..]
      == ["editor · eve@example.com", "checker · cy@example.com", "checker · di@example.com"]
  })
}
