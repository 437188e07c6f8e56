// The findings to copy quote round numbers, and everything else stays exact.
import calls { Seen }
import test_tabs { BrowserTab, css, wait }
import server/scenarios
import ../share/density { Density }
import ../share/event { Attendance, EventDetails, Stage }
import ../share/zone { Area, ZoneDetails }
import ./events
import ./helpers/scene { Scene, rally }
import ./helpers/screens { Quote, bar_on, copied, peak_line_on, range_on }
import ./helpers/team { invited, signed_in }
import ./main { play }
import ./readings
import ./zones

with scenarios, test_tabs

fn line_under(tab: BrowserTab, quote: Quote) -> Text {
  tab.texts(css("{quote.part} .statement small")).join(" | ")
}

// The report on an event with one zone, which has just been recorded.
fn report_on_one_zone(area: Area, density: Density, claimed: Attendance) -> BrowserTab {
  editor = signed_in("editor")
  id = editor.send(Server.events.add(EventDetails { ..rally, claimed }))
  zone_id = editor.send(Server.zones.add(id, ZoneDetails { name: "Lawn", area }))
  editor.send(Server.events.open(id, Seen.of(Stage.setting_up)))
  _ = editor.send(Server.readings.record(id, zone_id, density))
  Scene { editor, id }.open_screen(:report)
}

test "a minute's finding is rounded, the bar isn't, and the method says how" {
  set_time_limit(3m)
  play(() => {
    practice = Scene.practice()
    practice.wait_until(2)
    tab = practice.open_screen(:field)
    expect range_on(tab) == "8,500–25,200"
    tab.click("Report")
    expect copied(tab, :minute)
      == "At 9:02 AM (UTC) on Mar 1, 2027, our checkers put the crowd at Harbor Square, Port Alder between 8,500 and 26,000 people. The figure of 20,000 given by the Riders' Alliance lies inside that range, so it can't be ruled out. We allowed for anything from empty to packed in 2 of 7 zones, which had no reading in the previous 20 minutes."
    expect line_under(tab, :minute) == "Rounded from 8,500–25,200."
    expect tab.screen().contains("its low end down and its high end up to two significant figures")
  })
}

test "each finding rounds its own range, and the peak's bar and the workings stay exact" {
  set_time_limit(3m)
  play(() => {
    practice = Scene.practice_with_period()
    practice.wait_until(22)
    tab = practice.open_screen(:report)
    expect bar_on(tab) == "10,440–17,000 Implausible. The claim is 3,000 above the range."
    expect copied(tab, :peak).contains(
      "between 10,000 and 17,000 people. The figure of 20,000 given by the Riders' Alliance lies above that whole range"
    )
    expect copied(tab, :minute).contains("between 1,900 and 26,000 people")
    expect line_under(tab, :peak) == "Rounded from 10,440–17,000."
    expect line_under(tab, :minute) == "Rounded from 1,940–25,300."

    tab.type("Time of the finding", "9")
    words = copied(tab, :minute)
    expect words.starts_with("At 9:10 AM") and words.contains("between 10,000 and 17,000 people")
    expect line_under(tab, :minute) == "Rounded from 10,440–17,000."
    expect tab.is_visible("In all, 6,700 m² and 10,440–17,000 people")
  })
}

test "a closed log's finding is rounded but for its claim, and Field and the list stay exact" {
  set_time_limit(3m)
  play(() => {
    practice = Scene.practice_with_period()
    (bo, _) = invited("bo")
    practice.wait_until(8, second: 10)
    _ = practice.record_as(bo, "South Lawn", :packed)
    practice.set_claim(18_750)
    practice.wait_until(16)
    practice.close()
    tab = practice.open_screen(:list)
    expect range_on(tab) == "15,840–22,400"
    tab.click("Save the Night Trams (practice)")
    expect peak_line_on(tab).contains("15,840–22,400. Plausible.")
    tab.click("Report")
    expect copied(tab, :peak).contains(
      "between 15,000 and 23,000 people. The figure of 18,750 given by the Riders' Alliance lies inside that range"
    )
    expect line_under(tab, :peak) == "Rounded from 15,840–22,400."
  })
}

test "ends that are already round stay, with no line about rounding, also once the reading is stale" {
  set_time_limit(3m)
  play(() => {
    tab = report_on_one_zone(1_000, :loose, 1_500)
    expect copied(tab, :minute).contains("between 1,000 and 2,000 people")
    expect not tab.screen().contains("Rounded")
    wait(20m + 5s)
    expect copied(tab, :minute).contains("between 0 and 5,000 people")
    expect not tab.screen().contains("Rounded")
  })
}

test "a small crowd and a huge one are both quoted to two figures" {
  set_time_limit(3m)
  (area, density, claimed, ends, side, line) = each(
    (33, Density.dense, 500, "66 and 99", "above", ""),
    (33, Density.tight, 500, "99 and 140", "above", "Rounded from 99–132."),
    (49_900, Density.loose, 250_000, "49,000 and 100,000", "above", "Rounded from 49,900–99,800."),
    (
      617_000,
      Density.dense,
      250_000,
      "1,200,000 and 1,900,000",
      "below",
      "Rounded from 1,234,000–1,851,000.",
    ),
  )
  play(() => {
    tab = report_on_one_zone(area, density, claimed)
    expect line_under(tab, :minute) == line
    expect copied(tab, :minute).contains(
      "between {ends} people. The figure of {claimed.with_commas()} given by Union lies {side} that whole range"
    )
  })
}

test "neither finding quotes a range that holds a claim which it calls implausible" {
  set_time_limit(3m)
  play(() => {
    practice = Scene.practice_with_period()
    practice.record("South Lawn", :packed)
    practice.wait_until(16)
    tab = practice.open_screen(:report)
    for (claimed, ends, side, verdict) in [
      (15_000, "15,800 and 23,000", "below", "Implausible. The claim is 840 below the range."),
      (15_840, "15,000 and 23,000", "inside", "Plausible. The claim lies inside the range."),
      (23_000, "15,000 and 22,400", "above", "Implausible. The claim is 600 above the range."),
    ] {
      practice.set_claim(claimed)
      wait(3s)
      expect bar_on(tab) == "15,840–22,400 {verdict}"
      words: Text = "between {ends} people. The figure of {claimed.with_commas()} given by the Riders' Alliance lies {side} that"
      expect copied(tab, :peak).contains(words) and copied(tab, :minute).contains(words)
    }
  })
}
