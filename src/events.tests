import test_tabs { css, wait }
import server/scenarios { anonymous }
import ./helpers/scene { Scene, rally }
import ./helpers/team { invited, joined, signed_in }
import ./main { play }
import ./zones

test "the team sees an editor's event, and outsiders don't" with scenarios, test_tabs {
  play(() => {
    _ = signed_in("editor").send(Server.events.add(rally))
    (ann, _) = invited("ann")
    expect ann.open_tab("/").texts(css("li h2")) == ["Rally"]
    expect ann.send(Server.events.add(rally)) fails e and e.message == "Only an editor can do that."
    expect joined("mal").send(Server.events.list()) fails e and e.kind is :forbidden
    expect anonymous().send(Server.events.list()) fails e and e.kind is :signed_out
  })
}

test "a log with no zones can't be opened" with scenarios {
  play(() => {
    editor = signed_in("editor")
    id = editor.send(Server.events.add(rally))
    expect editor.send(Server.events.open(id, Seen.of(Stage.setting_up))) fails e
      and e.message == "Add the zones before you open the log."
  })
}

test "a closed log keeps its time, and a screen that's behind can't reopen it"
    with scenarios, test_tabs {
  play(() => {
    scene = Scene()
    Scene { editor, id } = scene
    scene.close()
    closed = scene.log().stage
    wait(5m)
    expect scene.close() fails e and e.message == "This log isn't open."
    expect editor.send(Server.events.open(id, Seen.of(Stage.setting_up))) fails e
      and e.code == "changed_elsewhere"
    smaller = Server.events.update(id, Edit.of(rally, EventDetails { ..rally, claimed: 5 }))
    expect editor.send(smaller) fails e and e.message.starts_with("This log is closed.")
    expect scene.log().stage == closed

    editor.send(Server.events.open(id, Seen.of(closed)))
    expect editor.send(smaller).claimed == 5
  })
}

test "a log that was closed with no zones left can be reopened, and given some" with scenarios {
  play(() => {
    scene = Scene()
    Scene { editor, id } = scene
    removed = scene.log().zones
    for zone in removed {
      editor.send(Server.zones.remove(id, zone.id, Seen.of(zone.details)))
    }

    expect scene.confirm(scene.log()) fails e
      and e.message == "Add the zones before you confirm them."
    scene.close()

    scene.reopen()
    expect scene.log().zoning.is_paused
    _ = editor.send(Server.zones.add(id, removed[0].details))
    expect scene.log().area() == 300
  })
}

test "the events are listed ten at a time, newest first" with scenarios, test_tabs {
  play(() => {
    editor = signed_in("editor")
    for claimed in 1..=12 {
      _ = editor.send(Server.events.add(EventDetails { ..rally, claimed }))
    }

    tab = editor.open_tab("/")
    expect tab.texts(css(".claim-label")) == List.filled_by(10, i => Text("Claim {12 - i}"))
    tab.click("Older events")
    expect tab.texts(css(".claim-label")) == ["Claim 2", "Claim 1"]
  })
}
