import test_tabs { css, wait }
import server/scenarios
import ./main { play }
import ./scene { Scene }

with scenarios, test_tabs

test "the report gives the finding, its history and its workings, for any minute" {
  set_time_limit(3m)
  play(() => {
    scene = Scene()
    tab = scene.editor.open_tab("/events/{scene.id}/report")
    expect tab.is_visible("The report begins with the first reading.")
    scene.record(scene.lawn, :loose)
    wait(5m)
    scene.record(scene.lawn, :packed)
    scene.record(scene.steps, :tight)
    scene.record(scene.gate, :tight)
    wait(3m + 5s)
    expect tab.texts(css(".statement p")) == [
      "At 9:08 AM on Mar 1, 2027, our checkers put the crowd at Square between 7,000 and 9,000 people. The figure of 9,000 given by Union lies inside that range, so it can't be ruled out. Every zone had been checked in the previous 20 minutes.",
    ]

    // There's a column for each of 9:01 to 9:08, and one for now. The scale ends at 12,000.
    expect tab.count(css(".chart rect")) == 9 and tab.count(css("rect.implausible")) == 5
    expect tab.attribute(css(".chart rect:first-child"), "height")?.to_float() == 50.0
    expect tab.attribute(css(".chart rect:last-child"), "y")?.to_float() == 25.0
    (chart, line) = (tab.bounding_box(css(".chart")), tab.bounding_box(css(".chart .claim")))
    expect ((line.y + line.height - chart.y) / chart.height * 100.0).round() == 25.0

    tab.type("Time of the finding", "2")
    wait(2m)
    tab.click("Copy the finding")
    expect tab.copied()
      == "At 9:03 AM on Mar 1, 2027, our checkers put the crowd at Square between 1,000 and 7,000 people. The figure of 9,000 given by Union lies above that whole range, so it's implausible for that time. We allowed for anything from empty to packed in 2 of 3 zones, which had no reading in the previous 20 minutes."
    expect tab.texts(css("tbody tr > :nth-child(2)"))[1] == "Loose (1–2 per m²), Editor at 9:00 AM"
    expect tab.texts(css("tbody tr > :nth-child(4)")) == ["0", "1,000", "0"]
    expect tab.texts(css("tbody tr > :nth-child(5)")) == ["1,500", "2,000", "3,500"]
    expect tab.is_visible("In all, 2,000 m² and 1,000–7,000 people")
  })
}

test "the history of a log that was left open ends when its last reading goes stale" {
  set_time_limit(3m)
  play(() => {
    scene = Scene()
    scene.record(scene.lawn, :loose)
    wait(72h)
    tab = scene.editor.open_tab("/events/{scene.id}/report")
    expect tab.texts(css(".ends span")) == ["9:01 AM", "9:20 AM"]
  })
}
