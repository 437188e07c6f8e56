// The server's time, as well as the page knows it. Readings age by this, so a phone whose own clock
// is wrong shows the same range as the rest, and one that has lost its signal goes on aging them.
import ../../src/events
import ./hearing { forget_stamps_after }
import ./time_report { TimeReport }

var last_report: TimeReport? = none

// `reported` is from `events.time`, or from the stamp that `server_time` was given.
pub helper server_clock(reported: Moment) {
  pub var now = reported

  task tick {
    restart on reported

    take_report(reported)
    loop {
      if edit @last_report is some(report) { @now = report.advance(Clock.now(), Clock.monotonic()) }
      await sleep(1s)
    }
  }
}

fn take_report(reported: Moment) {
  (wall, steady) = (Clock.now(), Clock.monotonic())
  var report = @last_report else TimeReport { server: reported, wall, steady }
  report.catch_up(reported, wall, steady)
  @last_report = report
  if report.server - reported > 1s { ask_the_time(report) }
}

// A report that's behind is either late, or from a clock that has been put right. Timing a question
// of its own lets the page tell which.
action ask_the_time(asked: TimeReport) {
  skip if running

  answer = await Server.events.time() catch _ { return }  // The next report will ask again.
  if edit @last_report is some(report) {
    (wall, steady) = (Clock.now(), Clock.monotonic())
    _ = report.advance(wall, steady)
    report.correct(answer, asked.age(wall, steady))
    forget_stamps_after(report.server)
  }
}
