import calls { Edit }
import test_tabs { BrowserTab, css, wait }
import server/scenarios { move_clock }
import ../share/event { EventDetails }
import ./events
import ./helpers/scene { Scene, rally }
import ./helpers/screens { range_on }
import ./main { play }
import ./readings

with scenarios, test_tabs

test "the report gives the finding, its history and its workings, for any minute" {
  set_time_limit(3m)
  play(() => {
    scene = Scene()
    tab = scene.open_screen(:report)
    expect tab.is_visible("The report begins with the first reading.")
    scene.record("Lawn", :loose)
    wait(5m)
    scene.record("Lawn", :packed)
    scene.record("Steps", :tight)
    scene.record("Gate", :tight)
    wait(3m + 5s)
    expect tab.texts(css(".statement p")) == [
      "At 9:08 AM (UTC) on Mar 1, 2027, our checkers put the crowd at Square between 7,000 and 9,000 people. The figure of 9,000 given by Union lies inside that range, so it can't be ruled out. Every zone had been checked in the previous 20 minutes.",
    ]

    // There's a column for each of 9:01 to 9:08, and one for now. The scale ends at 12,000.
    expect tab.count(css(".chart rect")) == 9 and tab.count(css("rect.implausible")) == 5
    expect tab.attribute(css(".chart rect:first-child"), "height")?.to_float() == 50.0
    expect tab.attribute(css(".chart rect:last-child"), "y")?.to_float() == 25.0
    (chart, line) = (tab.bounding_box(css(".chart")), tab.bounding_box(css(".chart .claim")))
    expect ((line.y + line.height - chart.y) / chart.height * 100.0).round() == 25.0

    tab.type("Time of the finding", "2")
    wait(2m)
    tab.click("Copy the finding")
    expect tab.copied()
      == "At 9:03 AM (UTC) on Mar 1, 2027, our checkers put the crowd at Square between 1,000 and 7,000 people. The figure of 9,000 given by Union lies above that whole range, so it's implausible for that time. We allowed for anything from empty to packed in 2 of 3 zones, which had no reading in the previous 20 minutes."
    expect tab.texts(css("tbody tr > :nth-child(2)"))[1] == "Loose (1–2 per m²), Editor at 9:00 AM"
    expect tab.texts(css("tbody tr > :nth-child(4)")) == ["0", "1,000", "0"]
    expect tab.texts(css("tbody tr > :nth-child(5)")) == ["1,500", "2,000", "3,500"]
    expect tab.is_visible("In all, 2,000 m² and 1,000–7,000 people")
  })
}

test "the history of a log that was left open ends when its last reading goes stale" {
  set_time_limit(3m)
  play(() => {
    scene = Scene()
    scene.record("Lawn", :loose)
    wait(72h)
    tab = scene.open_screen(:report)
    expect tab.texts(css(".ends span")) == ["9:01 AM", "9:20 AM"]
    expect tab.has_text(css(".statement p"), "in 3 of 3 zones")
    expect tab.texts(css("tbody tr > :nth-child(2)"))[1] == "None recent (0–5 per m²)"
  })
}

test "a trial reading from days before doesn't hide the rally from its report" {
  set_time_limit(3m)
  play(() => {
    scene = Scene()
    Scene { editor, id } = scene
    trial = scene.record_as(editor, "Gate", :packed)
    is_withdrawn = each(false, true)
    if is_withdrawn { editor.send(Server.readings.withdraw(id, trial)) }
    wait(120h + 20m)
    scene.record("Lawn", :loose)
    wait(1h)

    tab = scene.open_screen(:report)
    expect tab.count(css("rect.implausible")) == 20
    ends = tab.texts(css(".ends span")).join(" to ")
    expect ends
      == if is_withdrawn { "9:21 AM to 9:40 AM" } else { "Mar 1, 9:01 AM to Mar 6, 9:40 AM" }
  })
}

test "the finding stays at the time that was picked, as the chart's steps grow" {
  set_time_limit(3m)
  play(() => {
    scene = Scene()
    scene.record("Lawn", :packed)
    wait(1m + 5s)
    for _ in 0..12 {
      scene.record("Lawn", :loose)
      wait(14m + 54s)
    }

    tab = scene.open_screen(:report)
    tab.type("Time of the finding", "1")
    expect tab.has_text(css(".statement p"), "At 9:02 AM") and tab.count(css(".chart rect")) == 180
    picked = tab.texts(css(".statement p"))
    wait(70s)
    expect tab.count(css(".chart rect")) == 92 and tab.texts(css(".statement p")) == picked
  })
}

// Each column's height, in hundredths of the scale.
fn heights_on(tab: BrowserTab) -> List<F64> {
  List.filled_by(tab.count(css(".chart rect")), i => {
    height = tab.attribute(css(".chart rect:nth-child({i + 1})"), "height")
    height?.to_float() else panic("each column has a height")
  })
}

test "a withdrawn reading is left out of the chart, the finding and the workings" {
  set_time_limit(3m)
  play(() => {
    scene = Scene()
    Scene { editor, id } = scene
    scene.record("Lawn", :loose)
    wait(1m + 5s)
    slip = scene.record_as(editor, "Lawn", :packed)
    stray = scene.record_as(editor, "Gate", :packed)
    wait(2m)
    for mistake in [slip, stray] { editor.send(Server.readings.withdraw(id, mistake)) }
    wait(1m)

    tab = scene.open_screen(:report)
    expect heights_on(tab) == List.filled(5, 50.0) and tab.count(css("rect.implausible")) == 5

    // At 9:02, they hadn't been withdrawn yet.
    for (position, time) in [("4", "9:04"), ("1", "9:02")] {
      tab.type("Time of the finding", position)
      expect tab.has_text(css(".statement p"), "At {time} AM")
      expect tab.has_text(css(".statement p"), "between 1,000 and 7,000 people")
      expect tab.has_text(css(".statement p"), "in 2 of 3 zones")
      expect tab.texts(css("tbody tr > :nth-child(2)")) == [
        "None recent (0–5 per m²)",
        "Loose (1–2 per m²), Editor at 9:00 AM",
        "None recent (0–5 per m²)",
      ]
    }
  })
}

test "there's no finding to quote once every reading has been withdrawn" {
  play(() => {
    scene = Scene()
    Scene { editor, id } = scene
    editor.send(Server.readings.withdraw(id, scene.record_as(editor, "Lawn", :dense)))
    tab = scene.open_screen(:report)
    expect tab.is_visible("Every reading has been withdrawn, so there's nothing to report.")
  })
}

test "the finding says which side of the range a claim is on, and the chart is red on both" {
  set_time_limit(3m)
  play(() => {
    scene = Scene()
    scene.record("Lawn", :loose)
    tab = scene.open_screen(:report)
    var details = copy rally
    for (claimed, words, red_columns) in [
      (999, "999 given by Union lies below that whole range, so it's implausible", 1),
      (1_000, "1,000 given by Union lies inside that range, so it can't be ruled out", 0),
      (7_000, "7,000 given by Union lies inside that range, so it can't be ruled out", 0),
      (7_001, "7,001 given by Union lies above that whole range, so it's implausible", 1),
    ] {
      change = Edit.of(details, EventDetails { ..rally, claimed })
      details = scene.editor.send(Server.events.update(scene.id, change))
      wait(3s)
      expect tab.has_text(css(".statement p"), words)
      expect tab.count(css("rect.implausible")) == red_columns
    }
  })
}

test "the report agrees with the bar after the server's clock is put back" {
  set_time_limit(3m)
  play(() => {
    scene = Scene()
    scene.record("Lawn", :loose)
    move_clock(2h)
    scene.record("Lawn", :packed)
    move_clock(-2h)
    tab = scene.open_screen(:field)
    expect range_on(tab) == "0–10,000"
    tab.click("Report")
    expect tab.has_text(css(".statement p"), "between 0 and 10,000 people")
  })
}

// New York's clocks go forward on March 14.
test "the finding names the device's offset from UTC at the time that it reports on" {
  set_time_limit(3m)
  (zone, days_later, opening) = each(
    ("UTC", 0, "At 9:02 AM (UTC) on Mar 1, 2027,"),
    ("Asia/Kolkata", 0, "At 2:32 PM (UTC+5:30) on Mar 1, 2027,"),
    ("Pacific/Honolulu", 0, "At 11:02 PM (UTC-10) on Feb 28, 2027,"),
    ("America/New_York", 0, "At 4:02 AM (UTC-5) on Mar 1, 2027,"),
    ("America/New_York", 19, "At 4:02 AM (UTC-5) on Mar 1, 2027,"),
  )
  play(() => {
    practice = Scene.practice()
    wait(2m)
    practice.close()
    wait(24h * days_later)
    tab = practice.open_screen_in(zone, :report)
    tab.click("Copy the finding")
    expect tab.copied()?.cut_text(" our checkers").0 == opening
    expect tab.has_text(css(".statement p"), opening)
  })
}
