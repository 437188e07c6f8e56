// Where the page sends checkers.
import test_tabs { BrowserTab, css, wait }
import server/scenarios { move_clock }
import ./helpers/scene { Scene }
import ./helpers/screens { tap_pattern }
import ./helpers/team { invited }
import ./main { play }
import ./trips

with scenarios, test_tabs

fn advice_on(tab: BrowserTab) -> List<Text> { tab.texts(css(".suggestion h2, .suggestion p")) }

test "the page names the largest unknown zone, and then the one that goes stale first" {
  play(() => {
    scene = Scene()
    tab = scene.open_screen(:field)
    expect advice_on(tab)
      == ["Check next: Lawn", "A reading would narrow the range by at least 4,000."]
    tab.click("Record Lawn")
    tap_pattern(tab, "Dense")
    expect advice_on(tab)
      == ["Check next: Gate", "A reading would narrow the range by at least 2,800."]

    wait(10s)
    scene.record("Steps", :packed)
    scene.record("Gate", :empty)
    wait(5m + 10s)
    expect advice_on(tab) == [
      "Refresh next: Lawn",
      "Every zone has a recent reading. This one goes stale first, in 15 min.",
    ]

    scene.close()
    wait(3s)
    expect advice_on(tab).is_empty() and tab.count(css(".zones a")) == 0
  })
}

test "while one checker heads for the best zone, the others are sent to the next best" {
  set_time_limit(2m)
  play(() => {
    scene = Scene()
    (ann, bo) = (
      invited("ann").0.open_tab(scene.address(:field)),
      invited("bo").0.open_tab(scene.address(:field)),
    )
    ann.click("I'll go")
    wait(3s)
    expect ann.texts(css(".suggestion h2")) == ["Check next: Lawn"]
    expect bo.texts(css(".suggestion h2")) == ["Check next: Lawn", "Best for you: Gate"]
    expect bo.is_visible("On the way: ann")
    expect advice_on(bo).last() == "A reading would narrow the range by at least 2,800."

    if each(true, false) {
      ann.click("On my way")
    } else {
      wait(9m + 50s)
      expect bo.is_visible("On the way: ann")
      wait(10s)
    }

    wait(3s)
    expect bo.texts(css(".suggestion h2")) == ["Check next: Lawn"] and ann.is_visible("I'll go")
  })
}

test "a checker can still cancel once a colleague gives up on a better zone" {
  play(() => {
    scene = Scene()
    Scene { editor, id } = scene
    lawn = scene.zone("Lawn").id
    editor.send(Server.trips.start(id, lawn))
    tab = invited("ann").0.open_tab(scene.address(:field))
    tab.click("I'll go")
    editor.send(Server.trips.cancel(id))
    wait(3s)
    tab.click("On my way")
    expect scene.log().trips.is_empty()
  })
}

test "wherever a checker is heading, their page says so once, whatever else it advises" {
  set_time_limit(2m)
  (heading, read_count, has_rival) = (each(0..3), each(0, 1, 3), each(false, true))
  play(() => {
    scene = Scene()
    names: List<Text> = ["Lawn", "Gate", "Steps"]
    zones = names.map(name => scene.zone(name).id)
    for name in names[..read_count] { scene.record(name, :loose) }
    if has_rival {
      invited("ann").0.send(Server.trips.start(scene.id, zones[read_count % 3]))
    }

    scene.editor.send(Server.trips.start(scene.id, zones[heading]))

    tab = scene.open_screen(:field)
    marked = tab.texts(css(".suggestion")).filter(it => it.contains("On my way"))
    expect marked.size == 1 and marked[0].contains(names[heading])
  })
}

test "a trip ends with its zone's reading, and can't start in a closed log" {
  play(() => {
    scene = Scene()
    Scene { editor, id } = scene
    lawn = scene.zone("Lawn").id
    editor.send(Server.trips.start(id, lawn))
    scene.record("Gate", :loose)
    expect scene.log().trips.size == 1
    scene.record("Lawn", :loose)
    expect scene.log().trips.is_empty()
    scene.close()
    expect editor.send(Server.trips.start(id, lawn)) fails e and e.message == "This log isn't open."
  })
}

test "after the server's clock is put back, an hour-old trip and reading don't pass for new" {
  play(() => {
    (scene, ann) = (Scene(), invited("ann").0)
    move_clock(2h)
    scene.record("Lawn", :loose)
    ann.send(Server.trips.start(scene.id, scene.zone("Lawn").id))
    move_clock(-2h)
    wait(1h)
    tab = scene.open_screen(:field)
    expect advice_on(tab)
      == ["Check next: Lawn", "A reading would narrow the range by at least 4,000."]
    expect tab.is_visible("Stale · was Loose at an unknown time")
  })
}
