// A checker's work, through the page.
import test_tabs { becomes_true, css, wait }
import server/scenarios
import ./helpers/scene { Scene }
import ./helpers/screens { bar_on, check_zone, range_on, tap_pattern }
import ./helpers/team { invited }
import ./main { play, play_with_skew }

with scenarios, test_tabs

test "a checker picks a zone and taps a pattern, and a second visit replaces the first" {
  set_time_limit(3m)
  play(() => {
    scene = Scene()
    tab = invited("ann").0.open_tab(scene.address(:field))
    check_zone(tab, "Steps", "Packed")
    wait(15m)
    check_zone(tab, "Lawn", "Tight")
    expect range_on(tab) == "4,200–9,000"
    wait(1m)
    check_zone(tab, "Lawn", "Sparse")
    expect range_on(tab) == "1,400–6,000"

    wait(5m + 5s)
    expect tab.texts(css(".zones .people")) == ["0–1,500", "200–1,000", "0–3,500"]
    expect tab.texts(css(".zones .evidence"))
      == ["Stale · was Packed 21 min ago", "Sparse · ann, 5 min ago", "No reading"]
    expect tab.count(css(".zones .unknown")) == 2 and tab.count(css(".zones circle")) == 6
    expect tab.attribute(css(".life"), "aria-label") == "Counts for 15 more min"
  })
}

test "each pattern has as many dots as its band puts in nine square meters" {
  play(() => {
    scene = Scene()
    tab = scene.editor.open_tab(scene.zone_address("Lawn"))
    counts = List.filled_by(6, i => tab.count(css(".patterns button:nth-child({i + 1}) circle")))
    expect counts == [1, 6, 14, 23, 32, 41]
  })
}

test "a slip of the thumb can be withdrawn at once, and the colleague's reading counts again" {
  play(() => {
    scene = Scene()
    scene.record("Lawn", :loose)
    tab = invited("ann").0.open_tab(scene.address(:field))
    check_zone(tab, "Lawn", "Packed")
    expect tab.is_visible("Lawn recorded as Packed.") and range_on(tab) == "4,000–10,000"
    wait(1s)
    tab.click("Withdraw")
    expect tab.is_visible("Withdraw your Packed reading of Lawn?")
    tab.click("Withdraw it")
    expect range_on(tab) == "1,000–7,000"
  })
}

test "a reading and its note are saved once, whatever the network does" {
  play(() => {
    scene = Scene()
    tab = scene.editor.open_tab(scene.zone_address("Lawn"))
    tab.type("A note, before you tap (optional)", "By the oak")
    tab.set_network(each(:lost_request(1), :lost_reply(1), :repeat(5s)))
    tap_pattern(tab, "Dense")
    wait(45s)
    expect scene.log().readings.map(it => it.note) == ["By the oak"]
    check_zone(tab, "Lawn", "Loose")
    expect scene.log().readings.map(it => it.note) == ["By the oak", ""]
  })
}

test "with no signal, the checker is told, and the reading doesn't turn up later as a fresh one" {
  play(() => {
    scene = Scene()
    tab = scene.editor.open_tab(scene.zone_address("Lawn"))
    tab.set_network(:offline)
    tap_pattern(tab, "Dense")
    wait(1m)
    expect tab.has_text(css("body"), "The server can't be reached")
    tab.set_network(:ok)
    wait(1m)
    expect scene.log().readings.is_empty()
  })
}

test "a tap that the network holds up for minutes doesn't replace a colleague's newer reading" {
  play(() => {
    scene = Scene()
    tab = invited("ann").0.open_tab(scene.zone_address("Lawn"))
    tab.set_network(:late_request(5m))
    tap_pattern(tab, "Sparse")
    tab.set_network(:offline)
    wait(4m)
    scene.record("Lawn", :packed)
    wait(2m)
    expect range_on(scene.open_screen(:field)) == "4,000–10,000"
  })
}

test "a tap has a minute to arrive, whatever the phone's clock says, and its checker is told" {
  set_time_limit(2m)
  (skew, delay) = (each(3h, -3h), each(55s, 65s))
  play_with_skew(skew, () => {
    scene = Scene()
    tab = scene.editor.open_tab(scene.zone_address("Lawn"))
    wait(2m)
    tab.set_network(:late_request(delay))
    tap_pattern(tab, "Dense")
    tab.set_network(:offline)
    wait(70s)
    tab.set_network(:ok)

    (saved, news) = if delay < 1m { (1, "Lawn recorded as Dense.") } else { (0, "wasn't saved") }
    expect becomes_true(30s, () => tab.has_text(css("body"), news))
    expect scene.log().readings.size == saved
  })
}

test "a checker whose tap is overtaken by the log's closing is told so" {
  play(() => {
    scene = Scene()
    tab = invited("ann").0.open_tab(scene.zone_address("Lawn"))
    tab.set_network(:late_request(1s))
    tap_pattern(tab, "Dense")
    scene.close()
    wait(5s)
    expect tab.has_text(css("body"), "This log has been closed, so your reading wasn't saved.")
    expect tab.count(css(".patterns")) == 0
  })
}

test "a zone's patterns go when an editor removes it" {
  play(() => {
    practice = Scene.practice()
    tab = invited("ann").0.open_tab(practice.zone_address("Tram Stop"))
    expect tab.count(css(".patterns button")) == 6
    practice.remove_zone("Tram Stop")
    wait(3s)
    expect tab.count(css(".patterns")) == 0
    expect tab.texts(css("h1")) == ["That zone is no longer part of this event."]
    tab.click("Back to the zones")
    expect bar_on(tab) == "8,500–21,700 No verdict yet. The editor is changing the zones."
  })
}

test "a zone's patterns go when an editor closes the log, and the other screens say it's closed" {
  play(() => {
    practice = Scene.practice()
    tab = invited("ann").0.open_tab(practice.zone_address("Tram Stop"))
    expect tab.count(css(".patterns button")) == 6
    practice.close()
    wait(3s)
    expect tab.count(css(".patterns")) == 0
    expect tab.is_visible("This log isn't open, so it takes no readings.")
    tab.click("Back to the zones")
    expect tab.is_visible("The zones when the log was closed")
    tab.click("Report")
    expect tab.is_visible(
      "To judge the claim against the crowd's peak, an editor can reopen the log and set its period on Set up."
    )
  })
}

// A test can't read a page's colors, so this looks for the class that sets them.
test "the page asks for the light look on a phone that's set to dark" {
  play(() => {
    scene = Scene()
    tab = scene.editor.open_tab(scene.zone_address("Lawn"))
    tab.set_dark_mode(true)
    expect tab.is_visible(css(".light .patterns"))
  })
}
