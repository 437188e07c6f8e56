// A page only judges what it has heard from the server.
import tasks
import test_server
import test_tabs { BrowserTab, css, wait }
import time
import server/scenarios { move_clock, set_disk_fault }
import ../share/period { Period }
import ./events
import ./helpers/scene { Scene, Screen }
import ./helpers/screens { Quote, bar_on, copied, peak_line_on, range_on, verdict_on, waiting }
import ./helpers/team { invited }
import ./main { play }
import ./readings

with scenarios, test_tabs

type PeakScreen = Screen where it is :list | :field | :report

// The peak's range, and its verdict with the reason.
fn peak_on(tab: BrowserTab, screen: PeakScreen) -> (Text, Text) {
  if screen is not :field { return (range_on(tab), verdict_on(tab)) }

  // Field's line reads "Peak from TIMES: RANGE. VERDICT".
  line = peak_line_on(tab)
  (range, verdict) = (line.cut_text(": ").1 else "").cut_text(". ")
  (range, verdict else "")
}

const too_high = "10,440–17,000 Implausible. The claim is 3,000 above the range."

// The chart's first column is for 9:01.
fn finding_at(tab: BrowserTab, minute: Int) -> Text {
  tab.type("Time of the finding", "{minute - 1}")
  words = tab.texts(css(".minute .statement p")).join(" | ")
  expect tab.is_visible("Copy the finding") == words.starts_with("At ")
  words
}

test "a page with no signal waits to hear from the server before it judges the peak" {
  set_time_limit(5m)
  screen = each(Screen.list, :field, :report)
  play(() => {
    (practice, bo) = (Scene.practice_with_period(), invited("bo").0)
    practice.wait_until(6, second: 50)
    tab = practice.open_screen(screen)
    practice.wait_until(7)
    tab.set_network(:offline)
    practice.wait_until(8)
    _ = practice.record_as(bo, "South Lawn", :packed)
    practice.wait_until(16)
    expect peak_on(tab, screen) == ("10,440–17,000", waiting)
    if screen is not :field { expect tab.count(css(".finding.unjudged")) == 1 }
    if screen is :field { expect bar_on(tab) == too_high }
    if screen is :report {
      expect not tab.is_visible(Quote.peak.button) and tab.count(css("rect.unjudged")) == 0
      expect finding_at(tab, 12) == waiting and finding_at(tab, 9) == waiting
      expect finding_at(tab, 6).starts_with("At 9:06") and finding_at(tab, 7).starts_with("At 9:07")
    }

    tab.set_network(:ok)
    wait(5s)
    expect peak_on(tab, screen) == ("15,840–22,400", "Plausible. The claim lies inside the range.")
    if screen is :report {
      expect tab.is_visible(Quote.peak.button) and finding_at(tab, 6).contains("10,000 and 17,000")
      expect finding_at(tab, 12).contains("15,000 and 23,000")
    }
  })
}

test "a quiet log's peak is judged within five seconds, and stays so with no signal" {
  set_time_limit(3m)
  play(() => {
    practice = Scene.practice_with_period()
    practice.wait_until(14)
    tab = practice.open_screen(:report)
    practice.wait_until(15, second: 5)
    expect bar_on(tab) == too_high
    practice.wait_until(16)
    tab.set_network(:offline)
    practice.wait_until(40)
    expect bar_on(tab) == too_high and tab.is_visible(Quote.peak.button)
    expect tab.texts(css(".minute .statement")) == [waiting]
  })
}

test "a closed log's report never waits, and keeps both findings with no signal" {
  set_time_limit(3m)
  play(() => {
    practice = Scene.practice_with_period()
    practice.wait_until(12)
    practice.close()
    tab = practice.open_screen(:report)
    tab.set_network(:offline)
    practice.wait_until(40)
    expect bar_on(tab) == too_high
    expect copied(tab, :peak).starts_with("From 9:05 AM to 9:12 AM (UTC) on Mar 1, 2027,")
    expect copied(tab, :minute).starts_with("At 9:12 AM (UTC) on Mar 1, 2027,")
  })
}

test "a page with no signal gives a pause as its reason, and not that it's waiting" {
  set_time_limit(3m)
  play(() => {
    practice = Scene.practice_with_period()
    practice.wait_until(6)
    practice.edit_zone("Fountain", "Fountain", 1_000)
    tab = practice.open_screen(:report)
    practice.wait_until(7)
    tab.set_network(:offline)
    practice.wait_until(8)
    practice.confirm(practice.log())
    practice.wait_until(16)
    paused = "No verdict yet. The editor is changing the zones."
    expect bar_on(tab) == "9,840–16,100 {paused}"
    expect tab.texts(css(".minute .statement")) == [paused]
    tab.set_network(:ok)
    wait(5s)
    expect bar_on(tab) == "9,840–16,100 Implausible. The claim is 3,900 above the range."
  })
}

type Outage = offline | silent | partial | offline_with_fast_clock

fn begin_outage(tab: BrowserTab, outage: Outage) {
  all = test_server.NetworkMode.lost_request(test_server.every_time)
  match outage {
    :offline | :offline_with_fast_clock => tab.set_network(:offline)
    :silent => tab.set_network(all, only: "/_calls/", optional: true)

    // This loses /live and /list, so the list goes on getting the time, but not its logs.
    :partial => tab.set_network(all, only: "/li", optional: true)
  }
}

// A period of 20 seconds that's about to begin.
fn set_short_period(scene: Scene) -> Period {
  scene.record("Lawn", :loose)
  start = scene.now() + 2s
  period = Period { start, end: start + 20s }
  scene.set_period(period)
  period
}

// Its peak if nothing more is recorded, and if the Lawn is then found packed.
const loose_peak: (Text, Text) = ("1,000–7,000", "Implausible. The claim is 2,000 above the range.")
const packed_peak: (Text, Text) = ("4,000–10,000", "Plausible. The claim lies inside the range.")

// Since the start of that period.
type Seconds = Int where 0 <= it <= 30

test "however a page loses touch, a peak that it judges has all of its period's readings" (
  screen: PeakScreen,
  outage: Outage,
  lost: Seconds,
  taken: Seconds,
) {
  set_time_limit(5m)
  play(() => {
    scene = Scene()
    start = set_short_period(scene).start
    tab = scene.open_screen(screen)
    for second in 0..=30 {
      wait(start + 1s * second - scene.now())
      if second == lost { begin_outage(tab, outage) }
      if second == taken { scene.record("Lawn", :packed) }
      if second == lost and outage is :offline_with_fast_clock {
        move_clock(1h)
        wait(1s)
        move_clock(-1h)
      }

      if second <= 20 { continue }
      truth = if taken < 20 { packed_peak } else { loose_peak }
      shown = peak_on(tab, screen)
      expect shown == truth or (shown.1 == waiting and min(second, lost) < 25)
    }
  })
}

test "a page that hears the time and not the log keeps the verdict it had, and gains none" {
  set_time_limit(2m)
  (lost, words) = each((5s, waiting), (27s, "Implausible. The claim is 2,000 above the range."))
  play(() => {
    scene = Scene()
    _ = set_short_period(scene)
    tab = scene.open_screen(:list)
    wait(lost)
    begin_outage(tab, :partial)
    wait(5s)
    scene.record("Lawn", :packed)
    wait(30s)

    // A stamp has told it of that reading's revision, but the list that has the reading was lost.
    expect tab.received_text().contains("{scene.id}\":{scene.log().log_revision}")
    expect bar_on(tab) == "1,000–7,000 {words}"
  })
}

test "going Back with no signal takes no verdict away" {
  play(() => {
    scene = Scene()
    _ = set_short_period(scene)
    tab = scene.open_screen(:field)
    tab.click("Report")
    wait(30s)
    tab.set_network(:offline)
    tab.back()
    wait(5s)
    expect peak_on(tab, :field) == loose_peak
  })
}

test "what a page heard while the server's clock was fast doesn't count once that's put right" {
  play(() => {
    scene = Scene()
    _ = set_short_period(scene)
    tab = scene.open_screen(:field)
    for jump in [1h, -1h] {
      move_clock(jump)
      wait(5s)
    }

    tab.set_network(:offline)
    wait(20s)
    expect peak_on(tab, :field) == ("1,000–7,000", waiting)
  })
}

test "a stamp from while the period's last reading is being written doesn't bring a verdict" {
  play(() => {
    scene = Scene()
    Scene { editor, id } = scene
    lawn = scene.zone("Lawn").id
    end = set_short_period(scene).end
    before = scene.log()
    wait(end - 100ms - scene.now())
    set_disk_fault(:slow(800ms))
    replies = tasks.map_index(2, i => {
      if i == 0 {
        return editor.post_call(Server.readings.record(id, lawn, :packed))
      }

      wait(500ms)
      editor.post_call(Server.events.stamp(id))
    })

    expect replies[1].int_at("revisions.{id}") == before.log_revision
    heard = time.parse(replies[1].text_at("at"))
    expect heard is some(at) and at > end and not before.has_whole_period(at)
  })
}
