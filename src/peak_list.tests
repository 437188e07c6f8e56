// The list of events shows the peak once its period is over.
import test_tabs { BrowserTab, css, wait }
import server/scenarios { kill, start }
import ./events
import ./helpers/scene { Scene, past_nine, rally }
import ./helpers/screens { bar_on, peak_line_on, range_on }
import ./main { play }

with scenarios, test_tabs

fn label_on(tab: BrowserTab) -> Text { tab.texts(css(".peak-label")).join(" | ") }

const too_high = "10,440–17,000 Implausible. The claim is 3,000 above the range."

test "every screen shows the same peak of a log that was closed late, also after a restart" {
  set_time_limit(3m)
  play(() => {
    practice = Scene.practice_with_period()
    practice.wait_until(40)
    practice.close()
    if each(false, true) {
      kill()
      start([])
    }

    tab = practice.open_screen(:list)
    expect bar_on(tab) == too_high
    expect label_on(tab) == "The peak, from 9:05 AM to 9:15 AM on Mar 1, 2027"
    tab.click("Save the Night Trams (practice)")
    expect range_on(tab) == "0–33,500" and peak_line_on(tab).contains("10,440–17,000. Implausible.")
    tab.click("Report")
    expect bar_on(tab) == too_high
  })
}

test "each event has its own peak, which is gray in a pause and goes when the period is cleared" {
  set_time_limit(2m)
  play(() => {
    (practice, other) = (Scene.practice_with_period(), Scene.practice())
    other.set_period(past_nine(5, 15))
    practice.wait_until(22)
    tab = practice.open_screen(:list)
    expect range_on(tab) == "8,500–25,200 | 10,440–17,000"
    practice.set_period(none)
    other.remove_zone("Tram Stop")
    wait(3s)
    expect range_on(tab) == "8,500–21,700 | 1,940–25,300" and tab.count(css(".peak-label")) == 1
    expect tab.texts(css(".unjudged .verdict"))
      == ["No verdict yet. The editor is changing the zones."]
  })
}

test "a log that's closed early shows its shorter times, or else its closing bar" {
  (from, label) = each((5, "The peak, from 9:05 AM to 9:12 AM on Mar 1, 2027"), (20, ""))
  play(() => {
    practice = Scene.practice_with_period()
    practice.set_period(past_nine(from, 30))
    practice.wait_until(12, second: 10)
    practice.close()
    practice.wait_until(40)
    tab = practice.open_screen(:list)
    expect bar_on(tab) == too_high and label_on(tab) == label
  })
}

test "an older event's live bar gives way to its peak, with no reload" {
  set_time_limit(3m)
  play(() => {
    practice = Scene.practice_with_period()
    for _ in 0..10 { _ = practice.editor.send(Server.events.add(rally)) }
    practice.wait_until(14)
    tab = practice.open_screen(:list)
    tab.click("Older events")
    expect tab.texts(css("li h2")) == ["Save the Night Trams (practice)"]
    expect bar_on(tab) == too_high and label_on(tab) == ""
    practice.wait_until(15, second: 5)
    expect label_on(tab) == "The peak, from 9:05 AM to 9:15 AM on Mar 1, 2027"
    expect bar_on(tab) == too_high
    tab.click("Newest events")
    expect tab.texts(css("li h2")) == List.filled(10, Text("Rally"))
  })
}
