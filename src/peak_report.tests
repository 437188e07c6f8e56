// The report's bar and finding for the peak.
import test_tabs { css, wait }
import server/scenarios
import ./helpers/scene { Scene, past_nine }
import ./helpers/screens { Quote, bar_on, copied, enter_period, range_on }
import ./main { play }

with scenarios, test_tabs

test "the report leads with the peak, and has its finding once the period is over" {
  set_time_limit(3m)
  play(() => {
    practice = Scene.practice_with_period()
    tab = practice.open_screen(:report)
    expect tab.is_visible("The period hasn't begun.") and range_on(tab) == ""
    practice.wait_until(10)
    expect bar_on(tab) == "10,440–17,000 No verdict yet. The period isn't over."
    expect tab.is_visible("The peak so far") and tab.count(css(".unjudged .bar")) == 1
    expect not tab.is_visible(Quote.peak.button) and tab.is_visible("Copy the finding")
    practice.wait_until(16)
    expect bar_on(tab) == "10,440–17,000 Implausible. The claim is 3,000 above the range."
    expect copied(tab, :peak)
      == "From 9:05 AM to 9:15 AM (UTC) on Mar 1, 2027, our checkers put the peak crowd at Harbor Square, Port Alder between 10,000 and 17,000 people. The figure of 20,000 given by the Riders' Alliance lies above that whole range, so it's implausible for that period. Every zone had a recent reading throughout."
    expect tab.texts(css("h2"))[..2] == ["The peak", "The range over time"]
    expect tab.has_text(css("section .minute"), "our checkers put the crowd at")
    expect tab.texts(css(".minute > p")) == ["One minute may not be the peak."]
  })
}

test "a gap in a zone's readings allows for packed, and the finding counts those zones" {
  set_time_limit(3m)
  play(() => {
    practice = Scene.practice_with_period()
    practice.wait_until(22)
    tab = practice.open_screen(:report)
    practice.set_period(past_nine(5, 20))
    wait(3s)
    expect bar_on(tab) == "10,440–17,000 Implausible. The claim is 3,000 above the range."
    for (period, range, gaps) in [
      (past_nine(5, 21), "10,440–25,300", 5), (past_nine(4, 15), "10,440–25,200", 2),
    ] {
      practice.set_period(period)
      wait(3s)
      expect range_on(tab) == range
      expect copied(tab, :peak).ends_with(
        "lies inside that range, so it can't be ruled out. We allowed for anything from empty to packed in {gaps} of 7 zones, at the times when they had no recent reading."
      )
    }

    practice.set_period(none)
    wait(3s)
    expect tab.count(css(".peak")) == 0
    expect tab.is_visible(
      "To judge the claim against the crowd's peak, an editor can set its period on Set up."
    )
  })
}

test "the finding has the shorter times of a log that was closed early, until it's reopened" {
  set_time_limit(3m)
  play(() => {
    practice = Scene.practice_with_period()
    practice.set_period(past_nine(5, 30))
    practice.wait_until(12, second: 10)
    practice.close()
    practice.wait_until(40)
    tab = practice.open_screen(:report)
    expect bar_on(tab).starts_with("10,440–17,000 Implausible.")
    expect copied(tab, :peak).starts_with("From 9:05 AM to 9:12 AM (UTC) on")
    practice.reopen()
    wait(3s)
    expect bar_on(tab) == "10,440–33,500 Plausible. The claim lies inside the range."
    expect copied(tab, :peak).starts_with("From 9:05 AM to 9:30 AM (UTC) on")
  })
}

test "a pause takes away the peak's verdict, which then follows the new area and the claim" {
  set_time_limit(3m)
  play(() => {
    practice = Scene.practice_with_period()
    practice.wait_until(16)
    practice.edit_zone("Fountain", "Fountain", 1_000)
    tab = practice.open_screen(:report)
    expect bar_on(tab) == "9,840–16,100 No verdict yet. The editor is changing the zones."
    expect tab.count(css(".unjudged .bar")) == 1 and tab.count(css(".statement button")) == 0
    expect not tab.screen().contains("lausible")

    practice.confirm(practice.log())
    for (claimed, verdict, words) in [
      (20_000, "Implausible. The claim is 3,900 above the range.", "above that whole range"),
      (
        9_000,
        "Implausible. The claim is 840 below the range.",
        "below that whole range, so it's implausible for that period.",
      ),
      (9_840, "Plausible. The claim lies inside the range.", "inside that range"),
    ] {
      practice.set_claim(claimed)
      wait(3s)
      expect bar_on(tab) == "9,840–16,100 {verdict}" and copied(tab, :peak).contains(words)
    }
  })
}

test "each end of the period gets its own offset and date when either differs" {
  set_time_limit(3m)
  play(() => {
    practice = Scene.practice_with_period()
    practice.wait_until(70)
    tab = practice.open_screen_in("Pacific/Honolulu", :set_up)
    enter_period(tab, "2027-02-28T23:05", "2027-03-01T00:05")
    tab.click("Report")
    expect range_on(tab) == "10,440–33,500"
    expect copied(tab, :peak).starts_with(
      "From 11:05 PM (UTC-10) on Feb 28, 2027 to 12:05 AM (UTC-10) on Mar 1, 2027, our checkers"
    )
    expect copied(practice.open_screen(:report), :peak)
      .starts_with("From 9:05 AM to 10:05 AM (UTC) on Mar 1, 2027, our checkers")
  })
}

test "the chart marks the period, and the method explains the peak" {
  set_time_limit(3m)
  play(() => {
    practice = Scene.practice_with_period()
    practice.wait_until(19, second: 30)
    tab = practice.open_screen(:report)
    expect tab.screen().contains("doesn't count everyone who came and went")
    expect tab.is_visible("Dashed lines mark the period, 9:05 AM to 9:15 AM on Mar 1, 2027.")

    // There's a column for each of 9:01 to 9:19, and one for now.
    (chart, mark) = (tab.bounding_box(css(".chart")), tab.bounding_box(css(".chart .period")))
    expect [mark.x - chart.x, mark.width].map(it => (it / chart.width * 20.0).round())
      == [4.0, 10.0]

    practice.set_period(past_nine(30, 40))
    wait(3s)
    expect tab.is_visible("The period, 9:30 AM to 9:40 AM on Mar 1, 2027, is off this chart.")
    expect tab.count(css(".chart .period")) == 0
  })
}
