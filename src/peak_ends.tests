// The report says when each end of the peak was reached, and shows the workings then.
import test_tabs { BrowserTab, css, wait }
import server/scenarios
import ../share/density { Density }
import ./helpers/scene { Scene, past_nine }
import ./helpers/screens { bar_on, range_on }
import ./helpers/team { invited }
import ./main { play }
import ./readings

with scenarios, test_tabs

fn ends_on(tab: BrowserTab) -> Text { tab.texts(css(".ends-reached div")).join(" ") }

// What the rows of the peak's workings add up to.
fn sum_on(tab: BrowserTab) -> (Int, Int) { (column_sum(tab, 4), column_sum(tab, 5)) }

fn column_sum(tab: BrowserTab, column: Int) -> Int {
  tab.texts(css(".peak tbody tr > :nth-child({column})"))
    .sum(cell => cell.replace(",", "").to_int() else panic("each cell is a number"))
}

test "the peak is one instant's range, and not the sum of each zone's busiest reading" {
  set_time_limit(3m)
  play(() => {
    (practice, (bo, _)) = (Scene.practice_with_period(), invited("bo"))
    for (minute, zone, density) in [
      (7, "Fountain", Density.loose),
      (9, "South Lawn", :dense),
      (12, "Stage Front", :sparse),
    ] {
      practice.wait_until(minute, second: 10)
      _ = practice.record_as(bo, zone, density)
    }

    practice.wait_until(16)
    tab = bo.open_tab(practice.address(:field))
    expect range_on(tab) == "8,420–14,800"
    tab.click("Report")
    expect ends_on(tab)
      == "The low end, 10,940, is from 9:09 AM. The high end, 17,500, is from 9:09 AM."
    for end in ["low", "high"] {
      tab.click("Workings for the {end} end")
      expect sum_on(tab) == (10_940, 17_500)
        and tab.is_visible("The {end} end's workings, at 9:09:10 AM")
    }

    _ = practice.record_as(bo, "South Lawn", :packed)
    wait(3s)
    expect range_on(tab) == "10,940–17,500"
  })
}

test "a reading that stood for half a minute is in the peak until it's withdrawn" {
  set_time_limit(3m)
  play(() => {
    (practice, (bo, _)) = (Scene.practice_with_period(), invited("bo"))
    practice.wait_until(8, second: 10)
    packed = practice.record_as(bo, "South Lawn", :packed)
    practice.wait_until(8, second: 40)
    _ = practice.record_as(bo, "South Lawn", :loose)
    practice.wait_until(40)
    practice.close()
    wait(24h)
    tab = practice.open_screen(:report)
    tab.click("Workings for the low end")
    expect bar_on(tab) == "15,840–22,400 Plausible. The claim lies inside the range."
    expect tab.has_text(css(".peak tbody"), "Packed (4–5 per m²), bo at 9:08 AM")

    practice.reopen()
    wait(3s)
    expect range_on(tab) == "15,840–22,400" and sum_on(tab) == (15_840, 22_400)
    bo.send(Server.readings.withdraw(practice.id, packed))
    wait(3s)
    expect bar_on(tab).starts_with("10,440–17,000 Implausible.") and sum_on(tab) == (10_440, 17_000)
  })
}

test "the two ends can come from different times, which have dates if the period has two" {
  set_time_limit(3m)
  (zone, end, low_time, high_time) = each(
    ("UTC", 21, "9:05 AM", "9:20 AM"),
    ("Pacific/Honolulu", 65, "11:05 PM on Feb 28, 2027", "11:24 PM on Feb 28, 2027"),
  )
  play(() => {
    practice = Scene.practice_with_period()
    practice.set_period(past_nine(5, end))
    practice.wait_until(70)
    tab = practice.open_screen_in(zone, :report)
    (low_then, high) = if end == 21 { (1_940, 25_300) } else { (0, 33_500) }
    expect ends_on(tab)
      == "The low end, 10,440, is from {low_time}. The high end, {high.with_commas()}, is from {high_time}."
    tab.click("Workings for the low end")
    expect sum_on(tab) == (10_440, 17_000)
    tab.click("Workings for the high end")
    expect sum_on(tab) == (low_then, high)
  })
}

test "a period in a log with no readings has a peak and workings too" {
  play(() => {
    scene = Scene()
    scene.set_period(past_nine(-60, -30))
    tab = scene.open_screen(:report)
    tab.click("Workings for the high end")
    expect bar_on(tab) == "0–10,000 Plausible. But no zone has a recent reading."
    expect sum_on(tab) == (0, 10_000)
  })
}
