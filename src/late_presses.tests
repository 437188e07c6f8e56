// A press that the network holds up doesn't undo a colleague's later decision.
import tasks
import test_tabs { BrowserTab, css, wait }
import server/scenarios { TestClient, kill, start }
import ./helpers/scene { Scene }
import ./helpers/screens { peak_line_on }
import ./helpers/team {
  accept, disable, give_role, id_of, invited, joined, roster_revision, send_link, signed_in,
}
import ./main { play }
import ./people
import ./roles { Role }

with scenarios, test_tabs

// The page would send it again, or cancel it, if it had any signal meanwhile.
fn press_held_up(tab: BrowserTab, button: Str, delay: Duration) {
  tab.set_network(:late_request(delay))
  tab.click(button)
  tab.set_network(:offline)
}

test "a held-up close doesn't undo a reopening" {
  set_time_limit(3m)
  play(() => {
    practice = Scene.practice_with_period()
    tab = invited("eve", :editor).0.open_tab(practice.address(:set_up))
    practice.wait_until(6)
    tab.click("Close the log")
    press_held_up(tab, "Close it", 2m)
    practice.wait_until(7)
    practice.close()
    practice.wait_until(7, second: 30)
    practice.reopen()
    practice.wait_until(9)
    expect practice.log().stage is :open
    practice.record("South Lawn", :packed)
    tab.set_network(:ok)
    wait(20s)
    expect tab.has_text(css("body"), "A colleague got there first.")

    practice.wait_until(16)
    expect peak_line_on(practice.open_screen(:field))
      .starts_with("Peak from 9:05 AM to 9:15 AM on Mar 1, 2027: 15,840–22,400. Plausible.")
    tab.click("Close the log")
    tab.click("Close it")
    expect practice.log().is_closed()
  })
}

test "a held-up Let in doesn't undo taking her off the team, and isn't stopped by letting Bo in" {
  set_time_limit(3m)
  is_about_ann = each(true, false)
  play(() => {
    (scene, ann, _) = (Scene(), joined("ann"), joined("bo"))
    tab = invited("eve", :editor).0.open_tab("/people")
    press_held_up(tab, "Let ann@example.com in", 2m)
    wait(1m)
    give_role(scene.editor, if is_about_ann { "ann" } else { "bo" }, :checker)
    if is_about_ann { give_role(scene.editor, "ann", :waiting) }
    wait(3m)
    expect ann.open_tab(scene.address(:field)).received_text().contains("Rally") != is_about_ann
    tab.set_network(:ok)
    wait(20s)
    expect tab.has_text(css("body"), "A colleague got there first.") == is_about_ann
    expect tab.is_visible("waiting · ann@example.com") == is_about_ann
  })
}

type Meanwhile = close | reopen | record | restart
type FewSteps = List<Meanwhile> where it.size <= 5

test "a held-up close takes effect just if nobody has closed the log meanwhile" (steps: FewSteps) {
  set_time_limit(3m)
  play(() => {
    practice = Scene.practice()
    tab = invited("eve", :editor).0.open_tab(practice.address(:set_up))
    tab.click("Close the log")
    press_held_up(tab, "Close it", 10s)
    var was_closed = false
    for step in steps {
      is_closed = practice.log().is_closed()
      match step {
        :close => if not is_closed { practice.close() }
        :reopen => practice.reopen()
        :record => if not is_closed { practice.record("Fountain", :loose) }
        :restart => {
          kill()
          start([])
        }
      }

      was_closed = was_closed or practice.log().is_closed()
    }

    before = practice.log()
    wait(11s)
    expect if was_closed { practice.log() == before } else { practice.log().is_closed() }
  })
}

// All that People can do to someone's access.
type Decision = give_role(Role) | disable | enable | invite(Role) | cancel
type FewDecisions = List<Decision> where it.size <= 4

data Standing { role: Role, is_disabled: Bool, is_invited: Bool }

fn standing_of_ann(editor: TestClient) -> Standing? {
  ann = try editor.send(Server.people.list()).people.first_where(it => it.name == "ann")
  Standing { role: ann.role, is_disabled: ann.is_disabled, is_invited: ann.is_invited }
}

// How a decision leaves her, if People offers it.
fn outcome(decision: Decision, was: Standing?) -> Standing? {
  match (decision, was) {
    (:invite(role), none | some(Standing { is_invited: true, is_disabled: false, .. }))
      if role is not :waiting => Standing { role, is_disabled: false, is_invited: true }
    (:give_role(role), some(ann)) => Standing { ..ann, role }
    (:disable | :enable, some(ann)) => Standing { ..ann, is_disabled: decision is :disable }
    (:cancel, some(ann)) if ann.is_invited => none
    else => was
  }
}

// Returns whether that changed anything.
fn decide(editor: TestClient, decision: Decision) -> Bool {
  was = standing_of_ann(editor)
  if outcome(decision, was) == was { return false }
  match decision {
    :give_role(role) => give_role(editor, "ann", role)
    :disable | :enable => disable(editor, "ann", is_disabled: decision is :disable)
    :invite(role) => _ = send_link(editor, "ann", role)
    :cancel => editor.send(Server.people.withdraw(id_of(editor, "ann")))
  }

  expect standing_of_ann(editor) == outcome(decision, was)
  true
}

// Goes as far as the last press, and returns its button.
fn begin(tab: BrowserTab, decision: Decision) -> Text {
  if decision is :invite(role) {
    tab.type("Their name", "ann")
    tab.type("Their email", "Ann@example.com")
    tab.type("Their role", role.name)
    return "Invite"
  }

  tab.click("Change ann@example.com")
  match decision {
    :give_role(:waiting) => "Take off the team"
    :give_role(role) => "Make {role.name}"
    :disable => "Disable"
    else => "Enable"
  }
}

fn check_held_up(has_accepted: Bool, earlier: [Decision], press: Decision, later: [Decision]) {
  editor = signed_in("editor")
  code = send_link(editor, "ann")
  if has_accepted { accept(code) }
  for decision in earlier { _ = decide(editor, decision) }
  shown = standing_of_ann(editor)
  is_resent = press is :invite(role)
    and role is not :waiting
    and shown?.is_invited == true
    and shown?.is_disabled == false
  if press is :cancel or (outcome(press, shown) == shown and not is_resent) { return }

  tab = invited("eve", :editor).0.open_tab("/people")
  press_held_up(tab, begin(tab, press), 20s)
  var has_changed = false
  for decision in later { has_changed = decide(editor, decision) or has_changed }
  before = standing_of_ann(editor)
  _ = invited("bo")
  wait(21s)
  expect standing_of_ann(editor) == if has_changed { before } else { outcome(press, shown) }
}

test "a held-up change to someone's access takes effect just if theirs hasn't changed meanwhile" (
  has_accepted: Bool,
  earlier: FewDecisions,
  press: Decision,
  later: FewDecisions,
) {
  set_time_limit(3m)
  play(() => check_held_up(has_accepted, earlier, press, later))
}

test "a held-up invitation doesn't bring back one that was canceled, or a role that was lowered" {
  set_time_limit(3m)
  earlier: List<Decision> = each([Decision.cancel], [Decision.give_role(:editor)])
  taking_away = each(Decision.cancel, :give_role(:waiting))
  play(() => check_held_up(false, earlier, :invite(:editor), [:invite(:editor), taking_away]))
}

test "a press that a colleague only just overtakes is told so too" {
  play(() => {
    (editor, _) = (signed_in("editor"), send_link(signed_in("editor"), "ann"))
    tab = invited("eve", :editor).0.open_tab("/people")
    button = begin(tab, each(Decision.give_role(:editor), :invite(:editor), :disable))
    tab.set_network(:late_request(1s))
    tab.click(button)
    for is_disabled in [true, false] { disable(editor, "ann", is_disabled: is_disabled) }
    wait(5s)
    expect tab.has_text(css("body"), "A colleague got there first.")
    expect standing_of_ann(editor)
      == Standing { role: :checker, is_disabled: false, is_invited: true }
  })
}

test "a press isn't taken for a colleague's when its reply is lost" {
  play(() => {
    (editor, press) = (signed_in("editor"), each(Decision.give_role(:editor), :invite(:editor)))
    _ = send_link(editor, "ann")
    tab = editor.open_tab("/people")
    button = begin(tab, press)
    tab.set_network(:lost_reply(1))
    tab.click(button)
    wait(20s)
    expect standing_of_ann(editor)?.role == :editor and tab.texts(css("[role=alert]")).is_empty()
  })
}

test "of two editors who decide at once from the same screen, just one does" {
  play(() => {
    ((eve, _), editor, _) = (invited("eve", :editor), signed_in("editor"), invited("ann"))
    (id, seen) = (id_of(editor, "ann"), roster_revision(editor))
    simulate(only: [], () => {
      replies = tasks.map_index(2, i => match i {
        0 => eve.post_call(Server.people.set_role(id, seen, :editor))
        else => editor.post_call(Server.people.set_role(id, seen, :waiting))
      })

      expect replies.count(it => it.contains("A colleague got there first.")) == 1
      expect standing_of_ann(editor)?.role
        == if replies[0].status() == 200 { Role.editor } else { Role.waiting }
    })
  })
}
