// A press that the network holds up doesn't undo a colleague's later decision.
import test_tabs { BrowserTab, css, wait }
import server/scenarios
import ./account { joined, signed_in }
import ./events
import ./main { play }
import ./peak_line { line_on }
import ./people { give_role, invited }
import ./scene { Practice, Scene }

with scenarios, test_tabs

// The page would send it again, or cancel it, if it had any signal meanwhile.
fn press_held_up(tab: BrowserTab, button: Str, delay: Duration) {
  tab.set_network(:late_request(delay))
  tab.click(button)
  tab.set_network(:offline)
}

test "a held-up close doesn't undo a reopening" {
  set_time_limit(3m)
  play(() => {
    practice = Practice.with_period()
    tab = invited("eve", :editor).0.open_tab("/events/{practice.id}/set-up")
    practice.wait_until(6)
    tab.click("Close the log")
    press_held_up(tab, "Close it", 2m)
    practice.wait_until(7)
    practice.close()
    practice.wait_until(7, second: 30)
    practice.reopen()
    practice.wait_until(9)
    expect practice.log().stage is :open
    _ = practice.record(practice.editor, "South Lawn", :packed)
    tab.set_network(:ok)
    wait(20s)
    expect tab.has_text(css("body"), "A colleague got there first.")

    practice.wait_until(16)
    expect line_on(practice.editor.open_tab("/events/{practice.id}"))
      .starts_with("Peak from 9:05 AM to 9:15 AM on Mar 1, 2027: 15,840–22,400. Plausible.")
    tab.click("Close the log")
    tab.click("Close it")
    expect practice.log().is_closed()
  })
}

test "a held-up Let in doesn't undo taking her off the team, and isn't stopped by letting Bo in" {
  set_time_limit(3m)
  is_about_ann = each(true, false)
  play(() => {
    (scene, ann, _) = (Scene(), joined("ann"), joined("bo"))
    tab = invited("eve", :editor).0.open_tab("/people")
    press_held_up(tab, "Let ann@example.com in", 2m)
    wait(1m)
    give_role(scene.editor, if is_about_ann { "ann" } else { "bo" }, :checker)
    if is_about_ann { give_role(scene.editor, "ann", :waiting) }
    wait(3m)
    expect ann.open_tab("/events/{scene.id}").received_text().contains("Rally") != is_about_ann
    tab.set_network(:ok)
    wait(20s)
    expect tab.has_text(css("body"), "A colleague got there first.") == is_about_ann
    expect tab.is_visible("waiting · ann@example.com") == is_about_ann
  })
}
