import tasks
import server/scenarios
import ./events
import ./helpers/scene { Scene, steps_details }
import ./helpers/team { invited }
import ./main { play }

with scenarios

test "two editors who add the same zone at once add it only once" {
  play(() => {
    scene = Scene()
    Scene { editor, id } = scene
    editors = [editor, invited("eve", :editor).0]
    ponds = [ZoneDetails { name: "Pond", area: 50 }, ZoneDetails { name: " POND ", area: 50 }]
    simulate(only: [], () => {
      replies = tasks.map_index(2, i => editors[i].post_call(Server.zones.add(id, ponds[i])))
      expect replies.count(reply => reply.contains("already a zone with that name")) == 1
    })

    expect editors[0].send(Server.events.one(id)).zones.size == 4
  })
}

test "a screen that's behind can't overwrite or remove a zone that has been remeasured" {
  play(() => {
    scene = Scene()
    Scene { editor, id } = scene
    steps = scene.zone("Steps").id
    remeasured = ZoneDetails { ..steps_details, area: 350 }
    _ = editor.send(Server.zones.update(id, steps, Edit.of(steps_details, remeasured)))

    renaming = Edit.of(steps_details, ZoneDetails { ..steps_details, name: "Stairs" })
    expect editor.send(Server.zones.update(id, steps, renaming)) fails e
      and e.code == "changed_elsewhere"
    expect editor.send(Server.zones.remove(id, steps, Seen.of(steps_details))) fails e
      and e.code == "changed_elsewhere"
    editor.send(Server.zones.remove(id, steps, Seen.of(remeasured)))
    expect scene.log().zones.map(it => it.details.area) == [1_000, 700]
  })
}

test "a closed log's zones can't change, and none is added to an event that doesn't exist" {
  play(() => {
    scene = Scene()
    Scene { editor, id } = scene
    steps = scene.zone("Steps").id
    scene.close()
    pond = ZoneDetails { name: "Pond", area: 50 }
    expect editor.send(Server.zones.update(id, steps, Edit.of(steps_details, pond))) fails e
      and e.message.starts_with("This log is closed.")
    expect editor.send(Server.zones.remove(id, steps, Seen.of(steps_details))) fails e
      and e.message.starts_with("This log is closed.")
    expect editor.send(Server.zones.add(id, pond)) fails e
      and e.message.starts_with("This log is closed.")
    expect editor.send(Server.zones.add("gone", pond)) fails e
      and e.message == "There's no such event."
  })
}

test "a zone can't be renamed as another, though a different event's can have its name" {
  play(() => {
    scene = Scene()
    Scene { editor, id } = scene
    steps = scene.zone("Steps").id
    renaming = Edit.of(steps_details, ZoneDetails { ..steps_details, name: "lawn" })
    expect editor.send(Server.zones.update(id, steps, renaming)) fails e
      and e.message == "There's already a zone with that name."
    expect editor.send(Server.events.one(Scene().id)).zones.size == 3
  })
}

test "a zone can't be entered twice by a slip of the space bar" {
  play(() => {
    scene = Scene()
    Scene { editor, id } = scene
    _ = editor.send(Server.zones.add(id, ZoneDetails { name: "Tram Stop", area: 700 }))
    again = Server.zones.add(id, ZoneDetails { name: "Tram  Stop", area: 700 })
    expect editor.send(again) fails e and e.message == "There's already a zone with that name."
  })
}
