// What pauses a verdict, and what ends the pause. These call the server directly.
import calls { Edit, Seen }
import tasks
import server/scenarios { kill, start, wait }
import ../share/event { EventDetails, Stage }
import ../share/zone { Zone, ZoneDetails }
import ./events
import ./helpers/scene { Scene }
import ./helpers/team { invited }
import ./main { play }
import ./zones

with scenarios

fn finding_of(practice: Scene) -> Text {
  finding = practice.log().current_finding(practice.now())
  "{finding.range.range_text()} {finding.verdict()?.name else "no verdict"}"
}

test "a new area pauses the verdict, even once it's put back, and a new name doesn't" {
  play(() => {
    practice = Scene.practice()
    practice.edit_zone("Fountain", "Basin", 1_300)
    expect finding_of(practice) == "8,500–25,200 plausible"
    practice.edit_zone("Basin", "Basin", 1_000)
    expect finding_of(practice) == "7,900–24,300 no verdict"
    practice.edit_zone("Basin", "Basin", 1_300)
    expect finding_of(practice) == "8,500–25,200 no verdict"
    practice.confirm(practice.log())
    expect finding_of(practice) == "8,500–25,200 plausible"
  })
}

test "landmarks, the sketch, the claim and refused changes neither begin a pause nor end one" {
  play(() => {
    (practice, is_paused) = (Scene.practice(), each(false, true))
    Scene { editor, id } = practice
    if is_paused { practice.remove_zone("Tram Stop") }
    before = practice.log()
    Zone { id: fountain, details, .. } = practice.zone("Fountain")
    described = Edit.of(details, ZoneDetails { ..details, landmarks: "By the oak" })
    _ = editor.send(Server.zones.update(id, fountain, described))
    editor.send(Server.zones.place(id, fountain, none))
    smaller = Edit.of(before.details, EventDetails { ..before.details, claimed: 9_000 })
    _ = editor.send(Server.events.update(id, smaller))
    expect practice.add_zone("Fountain", 5) fails _
    expect practice.edit_zone("Fountain", "South Lawn", 5) fails _
    expect practice.remove_zone("Fountain") fails _
    Scene.practice().remove_zone("South Lawn")  // This is another event's.
    expect practice.log().zoning == before.zoning and before.zoning.is_paused == is_paused
  })
}

test "a pause outlasts a checker's word, closing, opening, waiting and a restart" {
  play(() => {
    practice = Scene.practice()
    Scene { editor, id } = practice
    practice.remove_zone("South Lawn")
    confirming = Server.events.confirm_zones(id, Seen.of(practice.log().zoning.zones_revision))
    expect invited("ann").0.send(confirming) fails e and e.message == "Only an editor can do that."
    expect practice.close() fails e
      and e.message == "Confirm the zones first, and then close the log."
    editor.send(Server.events.open(id, Seen.of(Stage.open)))
    wait(48h)
    kill()
    start([])
    expect finding_of(practice) == "0–24,500 no verdict"

    invited("eve", :editor).0.send(confirming)
    editor.send(confirming)
    practice.close()
    expect finding_of(practice) == "0–24,500 plausible"
  })
}

test "a screen that missed a change to the zones can't confirm them, unless it was only a name" {
  play(() => {
    practice = Scene.practice()
    practice.remove_zone("Tram Stop")
    for step in 0..4 {
      shown = practice.log()
      match step {
        0 => practice.add_zone("Pond", 50)
        1 => practice.edit_zone("Pond", "Pond", 60)
        2 => {
          practice.edit_zone("Pond", "Pond", 70)
          practice.edit_zone("Pond", "Pond", 60)
        }
        else => practice.remove_zone("Pond")
      }

      expect practice.confirm(shown) fails e and e.code == "changed_elsewhere"
    }

    expect finding_of(practice) == "8,500–21,700 no verdict"
    last_shown = practice.log()
    practice.edit_zone("Fountain", "Basin", 1_300)
    practice.confirm(last_shown)
    expect finding_of(practice) == "8,500–21,700 plausible"
  })
}

test "a removal that races a confirmation and a closing never gives a verdict on the rest" {
  play(() => {
    (practice, eve, flo) = (Scene.practice(), invited("eve", :editor).0, invited("flo", :editor).0)
    Scene { editor, id } = practice
    practice.remove_zone("Tram Stop")
    (seen, lawn) = (Seen.of(practice.log().zoning.zones_revision), practice.zone("South Lawn"))
    closing = practice.closing()
    simulate(only: [], () => {
      _ = tasks.map_index(3, i => match i {
        0 => editor.post_call(Server.events.confirm_zones(id, seen))
        1 => eve.post_call(Server.zones.remove(id, lawn.id, Seen.of(lawn.details)))
        else => flo.post_call(closing)
      })
    })

    expect finding_of(practice)
      == if practice.log().is_closed() {
        "8,500–21,700 plausible"
      } else {
        "8,500–12,700 no verdict"
      }
  })
}
