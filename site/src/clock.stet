// The server's time, as well as the page knows it. Readings age by this, so a phone whose own clock
// is wrong shows the same range as the rest, and one that has lost its signal goes on aging them.
import ./time_report { TimeReport }

var last_report: TimeReport? = none

pub helper server_clock(reported: Moment) {
  pub var now = reported
  var first_report = reported

  task tick {
    restart on reported

    // After Back, a screen starts from a report that may be minutes old.
    if edit @last_report is some(report) {
      if reported != @first_report { report.hear(reported, Clock.now(), Clock.monotonic()) }
    } else {
      @last_report = TimeReport { server: reported, wall: Clock.now(), steady: Clock.monotonic() }
    }

    loop {
      @now = @last_report?.server_time(Clock.now(), Clock.monotonic()) else reported
      await sleep(1s)
    }
  }
}
