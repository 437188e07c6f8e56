// A page only judges what it has heard from the server.
import calls { Seen }
import test_server
import test_tabs { BrowserTab, css, wait }
import server/scenarios { move_clock }
import ../share/period { Period }
import ./events
import ./main { play }
import ./peak_line { line_on }
import ./people { invited }
import ./range { bar_on }
import ./scene { Practice, Scene }

with scenarios, test_tabs

type PeakScreen = list | field | report

fn address_of(screen: PeakScreen, id: Str) -> Text {
  match screen {
    :list => "/"
    :field => "/events/{id}"
    :report => "/events/{id}/report"
  }
}

// The peak's range, verdict and reason.
fn peak_on(tab: BrowserTab, screen: PeakScreen) -> Text {
  if screen is not :field { return bar_on(tab) }
  (line_on(tab).cut_text("2027: ").1 else "").replace("0. ", "0 ")
}

const waiting = "No verdict yet. This page is waiting to hear from the server."
const too_high = "10,440–17,000 Implausible. The claim is 3,000 above the range."
const copy_peak = "Copy the peak's finding"

// The chart's first column is for 9:01.
fn finding_at(tab: BrowserTab, minute: Int) -> Text {
  tab.type("Time of the finding", "{minute - 1}")
  words = tab.texts(css(".minute .statement p")).join(" | ")
  expect tab.is_visible("Copy the finding") == words.starts_with("At ")
  words
}

test "a page with no signal waits to hear from the server before it judges the peak" {
  set_time_limit(5m)
  screen = each(PeakScreen.list, :field, :report)
  play(() => {
    (practice, bo) = (Practice.with_period(), invited("bo").0)
    practice.wait_until(6, second: 50)
    tab = practice.editor.open_tab(address_of(screen, practice.id))
    practice.wait_until(7)
    tab.set_network(:offline)
    practice.wait_until(8)
    _ = practice.record(bo, "South Lawn", :packed)
    practice.wait_until(16)
    expect peak_on(tab, screen) == "10,440–17,000 {waiting}"
    if screen is not :field { expect tab.count(css(".finding.unjudged")) == 1 }
    if screen is :field { expect bar_on(tab) == too_high }
    if screen is :report {
      expect not tab.is_visible(copy_peak) and tab.count(css("rect.unjudged")) == 0
      expect finding_at(tab, 12) == waiting and finding_at(tab, 9) == waiting
      expect finding_at(tab, 6).starts_with("At 9:06") and finding_at(tab, 7).starts_with("At 9:07")
    }

    tab.set_network(:ok)
    wait(5s)
    expect peak_on(tab, screen) == "15,840–22,400 Plausible. The claim lies inside the range."
    if screen is :report {
      expect tab.is_visible(copy_peak) and finding_at(tab, 6).contains("10,000 and 17,000")
      expect finding_at(tab, 12).contains("15,000 and 23,000")
    }
  })
}

test "a quiet log's peak is judged within five seconds, and stays so with no signal" {
  set_time_limit(3m)
  play(() => {
    practice = Practice.with_period()
    practice.wait_until(14)
    tab = practice.editor.open_tab(address_of(:report, practice.id))
    practice.wait_until(15, second: 5)
    expect bar_on(tab) == too_high
    practice.wait_until(16)
    tab.set_network(:offline)
    practice.wait_until(40)
    expect bar_on(tab) == too_high and tab.is_visible(copy_peak)
    expect tab.texts(css(".minute .statement")) == [waiting]
  })
}

// With `log_only`, the page goes on hearing the time, but can't get the log.
type Outage = offline | silent | log_only | offline_with_fast_clock

fn begin_outage(tab: BrowserTab, screen: PeakScreen, outage: Outage) {
  match outage {
    :offline | :offline_with_fast_clock => tab.set_network(:offline)
    :silent => tab.set_network(:hold_streams)
    :log_only => {
      tab.set_network(:cut_streams)
      query = if screen is :list { "list" } else { "one" }
      tab.set_network(:lost_request(test_server.every_time), only: "/_calls/events/{query}")
    }
  }
}

// Since the start of a period of 20 seconds.
type Seconds = Int where 0 <= it <= 30

test "however a page loses touch, a peak that it judges has all of its period's readings" (
  screen: PeakScreen,
  outage: Outage,
  lost: Seconds,
  taken: Seconds,
) {
  set_time_limit(5m)
  play(() => {
    scene = Scene()
    Scene { editor, id, lawn, .. } = scene
    scene.record(lawn, :loose)
    start = editor.send(Server.events.time()) + 2s
    period = Period { start, end: start + 20s }
    editor.send(Server.events.set_period(id, Seen.of(0), period))
    tab = editor.open_tab(address_of(screen, id))
    for second in 0..=30 {
      wait(start + 1s * second - editor.send(Server.events.time()))
      if second == lost { begin_outage(tab, screen, outage) }
      if second == taken { scene.record(lawn, :packed) }
      if second == lost and outage is :offline_with_fast_clock {
        move_clock(1h)
        wait(1s)
        move_clock(-1h)
      }

      if second <= 20 { continue }
      truth = if taken < 20 { "4,000–10,000 Plausible." } else { "1,000–7,000 Implausible." }
      shown = peak_on(tab, screen)
      expect shown.starts_with(truth) or (shown.ends_with(waiting) and min(second, lost) < 25)
    }
  })
}
