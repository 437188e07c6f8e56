// An editor's invitations end with her place.
import tasks
import test_tabs { BrowserTab, css }
import server/scenarios { checkpoint, kill, start }
import ./helpers/team {
  accept, disable, give_role, invited, roster_revision, mailed_code, send_link, signed_in,
}
import ./main { play }
import ./people
import ./roles { Role }

with scenarios, test_tabs

test "an editor who loses her place can't come back by her own invitation" {
  set_time_limit(3m)
  (press, restarts) = (each("Disable", "Make checker", "Take off the team"), each(false, true))
  play(() => {
    (editor, (eve, _)) = (signed_in("editor"), invited("eve", :editor))
    (eve2s, flos) = (send_link(eve, "eve2", :editor), send_link(eve, "flo"))
    accept(send_link(eve, "cy"))
    _ = send_link(eve, "di")
    dis = send_link(editor, "di")
    if restarts {
      kill()
      start([])
    }

    tab = editor.open_tab("/people")
    tab.click("Change eve@example.com")
    tab.click(press)
    expect tab.texts(css(".list strong")) == ["Editor", "eve", "cy", "di"]
    disable(editor, "eve", is_disabled: false)
    give_role(editor, "eve", :editor)
    for code in [eve2s, flos] { expect accept(code) fails e and e.code == "bad-link" }
    accept(dis)
    tab.reload()
    expect tab.texts(css(".list small"))[1..]
      == ["editor · eve@example.com", "checker · cy@example.com", "checker · di@example.com"]
  })
}

test "an editor cancels an invitation, and sends another from the same screen" {
  play(() => {
    (tab, since) = (signed_in("editor").open_tab("/people"), checkpoint())
    invite_by_form(tab, "cy")
    first = mailed_code("cy", since)
    tab.click("Change cy@example.com")
    tab.click("Cancel the invitation")
    expect tab.texts(css(".list strong")) == ["Editor"]
    expect accept(first) fails e and e.code == "bad-link"

    invite_by_form(tab, "cy")
    expect not tab.has_text(css("body"), "A colleague got there first.")
    expect tab.texts(css(".list small"))[1..] == ["checker, invited · cy@example.com"]
    expect accept(first) fails e and e.code == "bad-link"
  })
}

fn invite_by_form(tab: BrowserTab, name: Str) {
  tab.type("Their name", name)
  tab.type("Their email", "{name}@example.com")
  tab.type("Their role", "checker")
  tab.click("Invite")
}

type Sender = eve | flo
type Guest = gus | hal

type Step =
  | invite(Sender, Guest, Role)
  | accept(Guest)
  | give_role(Sender, Role)
  | disable(Sender)
  | enable(Sender)
  | restart

type Steps = List<Step> where it.size <= 10

data Link { sender: Sender, code: Text, is_live: Bool = true, is_accepted: Bool = false }

test "a link works just if whoever last sent it has been an editor ever since" (steps: Steps) {
  set_time_limit(3m)
  play(() => {
    editor = signed_in("editor")
    for sender in Sender.all { _ = invited(sender.name, :editor) }
    var links = Map<Guest, Link>(), demoted = Set<Sender>(), disabled = Set<Sender>()
    for step in [Step.invite(:eve, :gus, :editor), :invite(:flo, :hal, :checker)] + steps {
      match step {
        :invite(sender, guest, role) => {
          if demoted.has(sender) or disabled.has(sender) { continue }
          if links.get(guest)?.is_accepted == true { continue }
          links[guest] = Link { sender, code: send_link(signed_in(sender.name), guest.name, role) }
        }
        :accept(guest) => if edit links.get(guest) is some(link) and link.is_live {
          accept(link.code)
          (link.is_live, link.is_accepted) = (false, true)
        }
        :give_role(sender, role) => {
          give_role(editor, sender.name, role)
          if role is :editor { _ = demoted.swap_remove(sender) } else { demoted.add(sender) }
        }
        :disable(sender) => {
          disable(editor, sender.name)
          disabled.add(sender)
        }
        :enable(sender) => {
          disable(editor, sender.name, is_disabled: false)
          _ = disabled.swap_remove(sender)
        }
        :restart => {
          kill()
          start([])
        }
      }

      for _, edit link in links {
        if demoted.has(link.sender) or disabled.has(link.sender) { link.is_live = false }
      }

      listed = editor.send(Server.people.list()).people.map(it => it.name)
      for guest, link in links {
        expect listed.has(guest.name) == (link.is_live or link.is_accepted)
      }
    }

    for _, link in links {
      if link.is_live { accept(link.code) } else { expect accept(link.code) fails _ }
    }
  })
}

test "an invitation is canceled even if it has been disabled, and its address is free again" {
  play(() => {
    (editor, (eve, _)) = (signed_in("editor"), invited("eve", :editor))
    _ = send_link(eve, "eve2", :editor)
    disable(editor, "eve2")
    disable(editor, "eve")
    expect editor.send(Server.people.list()).people.map(it => it.name) == ["Editor", "eve"]
    accept(send_link(editor, "eve2"))
  })
}

test "an invitation that races its sender's removal doesn't outlive it" {
  play(() => {
    (editor, (eve, eve_id)) = (signed_in("editor"), invited("eve", :editor))
    seen = roster_revision(editor)
    removal = each(
      Server.people.set_disabled(eve_id, seen, true),
      Server.people.set_role(eve_id, seen, :checker),
    )
    simulate(only: [], () => {
      _ = tasks.map_index(2, i => match i {
        0 => eve.post_call(Server.people.invite(seen, "eve2", "eve2@example.com", :editor))
        else => editor.post_call(removal)
      })
    })

    expect editor.send(Server.people.list()).people.map(it => it.name) == ["Editor", "eve"]
  })
}
