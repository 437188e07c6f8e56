// An editor sets the period on Set up.
import test_tabs { css, wait }
import server/scenarios
import ./helpers/scene { Scene, past_nine }
import ./helpers/screens { cuts_it_short, enter_period, keeps_the_peak }
import ./helpers/team { invited }
import ./main { play }

with scenarios, test_tabs

test "an editor sets the period, moves its end and clears it" {
  play(() => {
    practice = Scene.practice()
    tab = practice.open_screen(:set_up)
    expect not tab.is_visible("Clear the period")
    enter_period(tab, "2027-03-01T09:05", "2027-03-01T09:20")
    expect practice.log().period == past_nine(5, 20)
    tab.type("End", "2027-03-01T09:21")
    tab.click("Save the period")
    expect tab.has_text(css(".period"), "peak from 9:05 AM to 9:21 AM on Mar 1, 2027.")
    tab.type("End", "2027-03-01T09:22")
    tab.click("Clear the period")
    expect practice.log().period is none and tab.value("Start") == "" and tab.value("End") == ""
  })
}

test "a period with no end or no length is explained, and a closed log's can't be changed" {
  play(() => {
    practice = Scene.practice()
    practice.set_period(past_nine(5, 15))
    tab = practice.open_screen(:set_up)
    enter_period(tab, "2027-03-01T09:15", "2027-03-01T09:15")
    expect tab.has_text(css(".period"), "The end has to be after the start.")
    enter_period(tab, "2027-03-01T09:10", "")
    expect tab.count(css(".period .field-error")) == 1
    expect practice.log().period == past_nine(5, 15)
    practice.close()
    wait(3s)
    expect tab.count(css(".period :is(button, input)")) == 0
  })
}

test "an editor is stopped once by a colleague's change, whether or not it has reached her screen" {
  play(() => {
    practice = Scene.practice()
    practice.set_period(past_nine(5, 15))
    tab = invited("eve", :editor).0.open_tab(practice.address(:set_up))
    (button, is_behind) = (each("Save the period", "Clear the period"), each(false, true))
    tab.type("End", "2027-03-01T09:30")
    if is_behind { tab.set_network(:offline) }
    practice.set_period(past_nine(0, 20))
    wait(3s)
    tab.click(button)
    tab.set_network(:ok)
    wait(10s)
    expect practice.log().period == past_nine(0, 20)
    expect tab.has_text(css(".period"), "from 9:00 AM to 9:20 AM")
      and tab.screen().contains("changed")

    tab.click(button)
    expect practice.log().period
      == if button == "Save the period" { past_nine(0, 30) } else { none }
  })
}

test "Set up says what closing the log has left of the period" {
  (start, words) = each(
    (5, "Closing the log cut that to 9:05 AM to 9:12 AM on Mar 1, 2027."),
    (20, "The log was closed before the period began."),
  )
  play(() => {
    practice = Scene.practice()
    practice.set_period(past_nine(start, 30))
    practice.wait_until(12, second: 10)
    practice.close()
    tab = practice.open_screen(:set_up)
    expect tab.is_visible(words)
    practice.reopen()
    wait(3s)
    expect tab.texts(css(".period p")).size == 1
  })
}

// New York's clocks go back on November 7.
test "the period is entered and shown in the device's time zone" {
  set_time_limit(3m)
  (zone, start, end, saved, shown) = each(
    (
      "Pacific/Honolulu",
      "2027-02-28T23:05",
      "2027-03-01T00:05",
      "2027-03-01T09:05:00.000Z 2027-03-01T10:05:00.000Z",
      "11:05 PM on Feb 28, 2027 to 12:05 AM on Mar 1, 2027",
    ),
    (
      "America/New_York",
      "2027-11-07T01:30",
      "2027-11-07T02:00",
      "2027-11-07T05:30:00.000Z 2027-11-07T07:00:00.000Z",
      "1:30 AM (UTC-4) on Nov 7, 2027 to 2:00 AM (UTC-5) on Nov 7, 2027",
    ),
  )
  play(() => {
    practice = Scene.practice()
    tab = practice.open_screen_in(zone, :set_up)
    enter_period(tab, start, end)
    expect practice.log().period.map(it => Text("{it.start} {it.end}")) == saved
    expect tab.has_text(css(".period"), shown) and tab.value("Start") == start
  })
}

test "Set up's advice on closing follows the period, with no reload" {
  set_time_limit(3m)
  play(() => {
    practice = Scene.practice_with_period()
    tab = practice.open_screen(:set_up)
    practice.wait_until(4, second: 30)
    expect tab.is_visible(cuts_it_short)
    practice.wait_until(10)
    expect tab.is_visible(cuts_it_short)
    practice.wait_until(16)
    expect tab.is_visible(keeps_the_peak)
    tab.click("Clear the period")
    expect tab.is_visible("Close it while the readings are recent, to keep the finding.")
  })
}

test "the period's end leaves what she's typing alone, and her question about closing too" {
  set_time_limit(3m)
  play(() => {
    practice = Scene.practice_with_period()
    practice.wait_until(14, second: 50)
    tab = practice.open_screen(:set_up)
    tab.type("End", "2027-03-01T09:30")
    tab.click("Close the log")
    practice.wait_until(15, second: 10)
    tab.click("Cancel")
    expect tab.is_visible(keeps_the_peak) and tab.value("End") == "2027-03-01T09:30"
    tab.click("Save the period")
    expect tab.is_visible(cuts_it_short)
  })
}
