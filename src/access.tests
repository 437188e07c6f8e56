import server/access_test { Customer }
import server/scenarios { TestClient, anonymous, checkpoint }
import server/two_worlds
import ./account
import ./helpers/scene { Scene }
import ./helpers/team { disable, invited, joined, roster_revision, mailed_code, signed_in }
import ./main { play }
import ./people
import ./readings
import ./reset
import ./trips

// This finds each export by itself, and fails if someone can use one that their role doesn't allow.
// The whole team works on the same events, so those routes are shared.
test "each route keeps users apart" with scenarios {
  set_time_limit(5m)
  access_test.run(play, set_up_users, [
    :shared("/_calls/account/join"),
    :shared("/_calls/reset/*"),
    :shared("/_calls/events/*"),
    :shared("/_calls/zones/*"),
    :shared("/_calls/sample/*"),
    :shared("/_calls/readings/*"),
    :shared("/_calls/trips/*"),
  ])
}

// The test above lets a `:shared` route send anything. This one plays a scene twice, changing only
// a secret, and fails if any route then sends an outsider something different.
test "only an editor can tell what a member's email address is" with scenarios {
  set_time_limit(5m)
  two_worlds.run(play, worlds => {
    (editor, (bo, _)) = (signed_in("editor"), invited("bo"))
    scene = Scene.set_up_by(editor)
    lawn = scene.zone("Lawn").id
    bo.send(Server.trips.start(scene.id, lawn))
    bo.send(Server.readings.withdraw(scene.id, scene.record_as(bo, "Lawn", :dense)))
    _ = worlds.secretly_either(
      owner: editor,
      outsiders: [bo, anonymous()],
      () => editor.post_call(Server.people.invite(0, "Ann", "ann@example.com", :checker)),
      () => editor.post_call(Server.people.invite(0, "Ann", "amy@example.com", :checker)),
    )
  })
}

test "outsiders can't tell that there's an event, or what's in its log" with scenarios {
  set_time_limit(5m)
  two_worlds.run(play, worlds => {
    (editor, mal) = (signed_in("editor"), joined("mal"))
    _ = (joined("moe"), joined("meg"))
    _ = invited("max")
    disable(editor, "max")
    var recording = Server.readings.record("no-event", "no-zone", :dense)
    _ = worlds.secretly(owner: editor, outsiders: [copy mal, anonymous()], () => {
      scene = Scene.set_up_by(editor)
      lawn = scene.zone("Lawn").id
      recording = Server.readings.record(scene.id, lawn, :dense, "By the oak")
      editor.post_call(recording)
    })

    _ = mal.post_call(recording)
    _ = anonymous().post_call(recording)

    // These are spare accounts, since a new password would sign Mal out.
    reset_and_sign_in(mal, "moe")
    reset_and_sign_in(anonymous(), "meg")
  })
}

// The test can't make up a mailed code by itself.
fn reset_and_sign_in(outsider: TestClient, name: Str) {
  since = checkpoint()
  outsider.send(Server.reset.send_link("{name}@example.com"))
  choosing = Server.reset.set_password(mailed_code(name, since), "another-password")
  outsider.send(choosing)
  expect outsider.send(choosing) fails _

  // Max is disabled. The test goes on guessing at this account, which makes its sign-ins wait, and
  // a token that's drawn after a wait differs between the worlds, by the server's other draws.
  expect outsider.send(Server.account.sign_in("max@example.com", "a-wrong-one")) fails _
  outsider.send(Server.account.sign_in("{name}@example.com", "another-password"))
}

// The test above can only guess at a disabled account.
test "a wrong password for a working account gets the same reply with an event and without one"
    with scenarios {
  play(() => {
    guess = Server.account.sign_in("editor@example.com", "a-wrong-one")
    before = anonymous().post_call(guess)
    _ = Scene.practice_with_period()
    after = anonymous().post_call(guess)
    expect after.status() == before.status() and after.body == before.body
    expect after.contains("Those details don't match an account.")
  })
}

// What a checker may use is listed after `except`, so that a route that's added later is refused
// too.
const only_for_editors = """
  /_calls/events/* /_calls/zones/* /_calls/sample/*
  except /_calls/events/list /_calls/events/one /_calls/events/time
  /_calls/events/stamp /_calls/events/page_stamp
  """

// This is called for each of two users, on one server. If the test can't make an export work, it
// prints a line to add here, and a release waits for that.
fn set_up_users(name: Str) -> Customer {
  (outsider, signed_out, editor) = (joined(name), joined("old-{name}"), signed_in("editor"))
  expect signed_out.post("/_calls/sign_out", "").status() == 204
  (checker, _) = invited("checker-{name}")
  (leaver, leaver_id) = invited("left-{name}", :editor)
  scene = Scene.set_up_by(editor)
  _ = scene.record_as(checker, "Lawn", :dense)
  Customer {
    people: [copy checker],
    staff: [copy editor],
    staff_only: ["/_calls/people/*"],
    refused: [
      (signed_out, "/_calls/account/my_name"),
      (
        outsider,
        "/_calls/events/* /_calls/zones/* /_calls/sample/* /_calls/readings/* /_calls/trips/*",
      ),
      (checker, only_for_editors),
    ],
    leavers: [
      (
        leaver,
        editor.new_call(Server.people.set_disabled(leaver_id, roster_revision(editor), true)),
      ),
    ],
  }
}
