// Setting, changing and clearing the period that a claim is about.
import calls { Seen }
import tasks
import server/scenarios { anonymous, kill, start }
import ./events
import ./helpers/scene { Scene, past_nine }
import ./helpers/team { invited, joined }
import ./main { play }

with scenarios

test "an event starts with no period, and changing that doesn't pause its verdict" {
  play(() => {
    (practice, scene) = (Scene.practice(), Scene())
    expect practice.log().period is none
    zoning = practice.log().zoning
    for period in [some(past_nine(5, 15)), some(past_nine(-900, -800)), none] {
      practice.set_period(period)
      kill()
      start([])
      expect practice.log().period == period and practice.log().zoning == zoning
      expect scene.log().period is none
    }
  })
}

test "only an editor changes the period, and not while the log is closed" {
  play(() => {
    practice = Scene.practice()
    practice.set_period(past_nine(5, 15))
    seen = Seen.of(practice.log().period_revision)
    change = Server.events.set_period(practice.id, seen, each(some(past_nine(5, 20)), none))
    expect invited("ann").0.send(change) fails e and e.message == "Only an editor can do that."
    expect joined("mal").send(change) fails e and e.kind is :forbidden
    expect anonymous().send(change) fails e and e.kind is :signed_out
    practice.close()
    expect practice.editor.send(change) fails e
      and e.message == "This log is closed. Reopen it to change that."
    expect practice.log().period == past_nine(5, 15)
  })
}

test "the server refuses a period that has no end, or doesn't end after its start" {
  play(() => {
    practice = Scene.practice()
    practice.set_period(past_nine(5, 15))
    for (end, status) in [
      ("", 400),
      (`, "end": "2027-03-01T09:14:00Z"`, 400),
      (`, "end": "2027-03-01T09:15:00Z"`, 400),
      (`, "end": "2027-03-01T09:16:00Z"`, 200),
    ] {
      expect practice.log().period == past_nine(5, 15)
      period = `{"start": "2027-03-01T09:15:00Z"` + end + "}"
      body = `{"id": "` + practice.id + `", "seen": 1, "period": ` + period + "}"
      expect practice.editor.post("/_calls/events/set_period", body).status() == status
    }
  })
}

test "a screen that missed a change to the period can't change it, even if that was undone" {
  play(() => {
    practice = Scene.practice()
    practice.set_period(past_nine(5, 15))
    seen = Seen.of(practice.log().period_revision)
    change = Server.events.set_period(practice.id, seen, each(some(past_nine(0, 30)), none))
    (eve, _) = invited("eve", :editor)
    for period in [past_nine(5, 20), past_nine(5, 15)] {
      practice.set_period(period)
      expect eve.send(change) fails e and e.code == "changed_elsewhere"
      expect practice.log().period == period
    }
  })
}

test "of two editors who set the period at once, one is told that she missed the other's" {
  play(() => {
    practice = Scene.practice()
    editors = [copy practice.editor, invited("eve", :editor).0]
    simulate(only: [], () => {
      replies = tasks.map_index(2, i => {
        editors[i].post_call(Server.events.set_period(practice.id, Seen.of(0), past_nine(i, 15)))
      })

      winner = replies.find_where(reply => reply.status() == 200) else panic("both were refused")
      expect replies[1 - winner].contains("A colleague has changed the period.")
      expect practice.log().period == past_nine(winner, 15)
    })
  })
}
