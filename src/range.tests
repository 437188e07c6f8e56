// What the bar shows. The scene has Steps of 300 m², a Lawn of 1,000 and a Gate of 700, and the
// claim is 9,000.
import calls { Edit }
import test_tabs { css, wait }
import server/scenarios
import ../share/event { EventDetails }
import ./events
import ./helpers/scene { Scene, rally, steps_details }
import ./helpers/screens { range_on, verdict_on }
import ./helpers/team { invited }
import ./main { play }
import ./zones

with scenarios, test_tabs

test "a colleague's readings narrow the range, and it widens again as each goes stale" {
  set_time_limit(3m)
  play(() => {
    scene = Scene()
    tab = invited("ann").0.open_tab(scene.address(:field))
    expect range_on(tab) == "0–10,000"
      and verdict_on(tab) == "Plausible. But no zone has a recent reading."

    scene.record("Lawn", :loose)
    wait(2m)
    expect range_on(tab) == "1,000–7,000"
    scene.record("Steps", :packed)
    wait(17m + 55s)
    expect range_on(tab) == "2,200–7,000"
      and verdict_on(tab) == "Implausible. The claim is 2,000 above the range."
    wait(10s)
    expect range_on(tab) == "1,200–10,000"
      and verdict_on(tab) == "Plausible. The claim lies inside the range."
    wait(2m)
    expect range_on(tab) == "0–10,000"
  })
}

test "a phone that has lost its signal doesn't keep a stale verdict" {
  play(() => {
    scene = Scene()
    scene.record("Lawn", :loose)
    tab = scene.open_screen(:field)
    expect range_on(tab) == "1,000–7,000"
    tab.set_network(:offline)
    wait(20m + 5s)
    expect range_on(tab) == "0–10,000"
  })
}

test "a claim is only implausible outside the range, on either side" {
  play(() => {
    scene = Scene()
    scene.record("Lawn", :loose)
    tab = scene.open_screen(:field)
    var details = copy rally, verdicts = List<Text>()
    for claimed in [999, 1_000, 7_000, 7_001] {
      change = Edit.of(details, EventDetails { ..rally, claimed })
      details = scene.editor.send(Server.events.update(scene.id, change))
      wait(3s)
      verdicts.push(verdict_on(tab))
      expect tab.is_visible(css(".finding.implausible")) == (claimed is 999 | 7_001)
    }

    expect verdicts == [
      "Implausible. The claim is 1 below the range.",
      "Plausible. The claim lies inside the range.",
      "Plausible. The claim lies inside the range.",
      "Implausible. The claim is 1 above the range.",
    ]
  })
}

test "a closed log keeps its finding, and one that's being set up has no verdict" {
  set_time_limit(3m)
  play(() => {
    scene = Scene()
    scene.record("Lawn", :loose)
    scene.close()
    _ = scene.editor.send(
      Server.zones.add(scene.editor.send(Server.events.add(rally)), steps_details)
    )
    wait(48h)
    tab = scene.open_screen(:list)
    expect range_on(tab) == "0–1,500 | 1,000–7,000"
    expect tab.texts(css(".verdict strong")) == ["No verdict yet.", "Implausible."]
    tab.visit(scene.address(:field))
    expect range_on(tab) == "1,000–7,000"
    tab.click("Log")
    expect tab.texts(css("tbody .badge")) == ["Counting"]
    tab.click("Report")
    expect tab.is_visible("In all, 2,000 m² and 1,000–7,000 people")
  })
}

test "the bar and the claim are drawn where the scale says" {
  set_time_limit(3m)
  play(() => {
    scene = Scene()
    scene.record("Lawn", :loose)
    tab = scene.open_screen(:field)
    expect tab.texts(css(".tick")) == ["0", "2,000", "4,000", "6,000", "8,000", "10,000"]
    (track, bar) = (tab.bounding_box(css(".track")), tab.bounding_box(css(".bar")))
    (mark, tick) = (tab.bounding_box(css(".claim")), tab.bounding_box(css(".tick", text: "6,000")))
    places = [bar.x, bar.x + bar.width, mark.x + mark.width / 2.0, tick.x + tick.width / 2.0]
    hundreds = places.map(x => ((x - track.x) / track.width * 120.0).round())
    expect hundreds == [10.0, 70.0, 90.0, 60.0]
  })
}

test "the scale makes room for a claim that's more than the place can hold" {
  set_time_limit(3m)
  play(() => {
    scene = Scene()
    boast = Edit.of(rally, EventDetails { ..rally, claimed: 45_000 })
    _ = scene.editor.send(Server.events.update(scene.id, boast))
    tab = scene.open_screen(:field)
    expect verdict_on(tab) == "Implausible. The claim is 35,000 above the range."
    expect tab.texts(css(".tick")) == ["0", "10,000", "20,000", "30,000", "40,000"]
    (track, mark) = (tab.bounding_box(css(".track")), tab.bounding_box(css(".claim")))
    expect ((mark.x + mark.width / 2.0 - track.x) / track.width * 50.0).round() == 45.0
  })
}

test "a bar that has no verdict is gray, and is blue again once it has one" {
  play(() => {
    practice = Scene.practice()
    practice.remove_zone("Tram Stop")
    tab = practice.open_screen(:field)
    expect tab.count(css(".unjudged .bar")) == 1
    practice.confirm(practice.log())
    wait(3s)
    expect tab.count(css(".bar")) == 1 and tab.count(css(".unjudged")) == 0
  })
}
