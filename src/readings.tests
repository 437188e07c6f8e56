// These call the server directly, as anyone could.
import calls { Seen }
import tasks
import server/scenarios { TestClient, kill, move_clock, start, wait }
import ./events
import ./helpers/scene { Scene, rally, steps_details }
import ./helpers/team { give_role, invited, joined }
import ./main { play }
import ./zones

with scenarios

fn log_of(viewer: TestClient, id: Str) -> List<Text> {
  viewer.send(Server.events.one(id)).readings.map(entry => {
    "{entry.checker} {entry.density.name}{if entry.withdrawn_at is none { "" } else { " withdrawn" }}"
  })
}

test "only its own checker can withdraw a reading, and it stays in the log through a restart" {
  play(() => {
    scene = Scene()
    Scene { editor, id } = scene
    (ann, bo) = (invited("ann").0, invited("bo").0)
    withdrawal = Server.readings.withdraw(id, scene.record_as(ann, "Lawn", :dense))
    for other in [copy bo, editor] {
      expect not other.send(Server.events.one(id)).readings[0].may_withdraw
      expect other.send(withdrawal) fails e
        and e.message == "Only the checker who took a reading can withdraw it."
    }

    expect ann.send(Server.events.one(id)).readings[0].may_withdraw
    ann.send(withdrawal)
    kill()
    start([])
    expect log_of(bo, id) == ["ann dense withdrawn"]
  })
}

test "withdrawing a reading again changes nothing" {
  play(() => {
    scene = Scene()
    Scene { editor, id } = scene
    withdrawal = Server.readings.withdraw(id, scene.record_as(editor, "Lawn", :dense))
    editor.send(withdrawal)
    first = scene.log()
    wait(1m)
    editor.send(withdrawal)
    expect scene.log() == first and not first.readings[0].may_withdraw
  })
}

test "a new reading is the latest, even after a restart with the clock put back" {
  play(() => {
    scene = Scene()
    scene.record("Lawn", :packed)
    kill()
    move_clock(each(-30s, -10m, -48h))
    start([])
    scene.record("Lawn", :loose)
    log = scene.log()
    expect log.readings.map(entry => entry.density.name) == ["packed", "loose"]
    expect log.readings[1].taken_at < log.readings[0].taken_at
    now = scene.now()
    expect log.current_finding(now).range.range_text() == "1,000–7,000"
  })
}

test "three checkers who read one zone at once are all logged, but its people count once" {
  play(() => {
    scene = Scene()
    recording = Server.readings.record(scene.id, scene.zone("Lawn").id, :dense)
    checkers = ["ann", "bo", "cy"].map(name => invited(name).0)
    simulate(only: [], () => {
      _ = tasks.map_index(3, i => checkers[i].post_call(recording))
    })

    log = scene.log()
    expect log.readings.map(entry => entry.checker).sorted() == ["ann", "bo", "cy"]
    expect log.finding(log.readings[2].taken_at).range.range_text() == "2,000–8,000"
  })
}

test "a reading is saved once, even if the server crashes or its disk fails" {
  play(() => {
    scene = Scene()
    Scene { editor, id } = scene
    lawn = scene.zone("Lawn").id
    same_call = editor.with_header("idempotency-key", "first-reading")
    _ = simulate(() => same_call.post_call(Server.readings.record(id, lawn, :tight)))
    _ = same_call.send(Server.readings.record(id, lawn, :tight))
    expect log_of(editor, id) == ["Editor tight"]
  })
}

test "a reading needs an open log, and one of that event's own zones" {
  play(() => {
    scene = Scene()
    Scene { editor, id } = scene
    lawn = scene.zone("Lawn").id
    other = editor.send(Server.events.add(rally))
    other_steps = editor.send(Server.zones.add(other, steps_details))
    expect editor.send(Server.readings.record(other, other_steps, :dense)) fails e
      and e.message == "This log isn't open yet, so your reading wasn't saved."
    expect editor.send(Server.readings.record(id, other_steps, :dense)) fails e
      and e.kind is :not_found

    taken = scene.record_as(editor, "Lawn", :dense)
    scene.close()
    expect editor.send(Server.readings.record(id, lawn, :packed)) fails e
      and e.message == "This log has been closed, so your reading wasn't saved."
    expect editor.send(Server.readings.withdraw(id, taken)) fails e
      and e.message == "This log is closed. Ask an editor to reopen it."
    expect log_of(editor, id) == ["Editor dense"] and log_of(editor, other).is_empty()
  })
}

test "a zone can't be removed once it has a reading, even a withdrawn one" {
  play(() => {
    scene = Scene()
    Scene { editor, id } = scene
    steps = scene.zone("Steps").id
    editor.send(Server.readings.withdraw(id, scene.record_as(editor, "Steps", :dense)))
    expect editor.send(Server.zones.remove(id, steps, Seen.of(steps_details))) fails e
      and e.message == "This zone has readings in the log, so it has to stay."
  })
}

test "someone who is waiting, or was taken off the team, can't record or withdraw" {
  play(() => {
    scene = Scene()
    Scene { editor, id } = scene
    lawn = scene.zone("Lawn").id
    (ann, _) = invited("ann")
    taken = scene.record_as(ann, "Lawn", :dense)
    give_role(editor, "ann", :waiting)
    for outsider in [ann, joined("mal")] {
      expect outsider.send(Server.events.one(id)) fails e and e.kind is :forbidden
      expect outsider.send(Server.readings.record(id, lawn, :empty)) fails e
        and e.kind is :forbidden
      expect outsider.send(Server.readings.withdraw(id, taken)) fails e and e.kind is :forbidden
    }

    expect log_of(editor, id) == ["ann dense"]
  })
}
