// The Field screen's line for the peak.
import test_tabs { wait }
import server/scenarios
import ../share/density { Density }
import ./helpers/scene { Scene, past_nine }
import ./helpers/screens { bar_on, peak_line_on, range_on }
import ./helpers/team { invited }
import ./main { play }

with scenarios, test_tabs

const lead = "Peak from 9:05 AM to 9:15 AM on Mar 1, 2027:"
const too_high = "10,440–17,000. Implausible. The claim is 3,000 above the range."

test "the line follows the period from before it begins until after the log is closed" {
  set_time_limit(3m)
  play(() => {
    practice = Scene.practice_with_period()
    tab = invited("bo").0.open_tab(practice.address(:field))
    practice.wait_until(4, second: 30)
    expect peak_line_on(tab) == "{lead} The period hasn't begun."
    practice.wait_until(10)
    expect peak_line_on(tab)
      == "{lead} 10,440–17,000 so far. No verdict yet. The period isn't over."
    expect bar_on(tab) == "10,440–17,000 Implausible. The claim is 3,000 above the range."
    practice.wait_until(16)
    expect peak_line_on(tab) == "{lead} {too_high}"
    practice.wait_until(40)
    practice.close()
    wait(3s)
    expect range_on(tab) == "0–33,500" and peak_line_on(tab) == "{lead} {too_high}"
  })
}

test "the peak so far rises with a reading, and gives the bar's reason during a pause" {
  set_time_limit(2m)
  play(() => {
    practice = Scene.practice_with_period()
    practice.wait_until(8)
    tab = practice.open_screen(:field)
    for density in [Density.packed, Density.loose] {
      practice.record("South Lawn", density)
      wait(3s)
      expect peak_line_on(tab)
        == "{lead} 15,840–22,400 so far. No verdict yet. The period isn't over."
    }

    practice.add_zone("Pond", 100)
    wait(3s)
    expect peak_line_on(tab)
      == "{lead} 15,840–22,900 so far. No verdict yet. The editor is changing the zones."
    practice.set_period(none)
    wait(3s)
    expect peak_line_on(tab) == ""
  })
}

test "closing the log cuts the period short, or leaves none of it" {
  (start, line) = each(
    (5, "Peak from 9:05 AM to 9:12 AM on Mar 1, 2027: {too_high}"),
    (
      20,
      "Peak from 9:20 AM to 9:30 AM on Mar 1, 2027: The log was closed before the period began.",
    ),
  )
  play(() => {
    practice = Scene.practice_with_period()
    practice.set_period(past_nine(start, 30))
    practice.wait_until(12, second: 10)
    practice.close()
    practice.wait_until(each(13, 40))
    expect peak_line_on(practice.open_screen(:field)) == line
  })
}
