// The server's time, as well as the page knows it. Readings age by this, so a phone whose own clock
// is wrong shows the same range as the rest, and one that has lost its signal goes on aging them.

// How far the server's clock is ahead of this device's.
var offset: Duration? = none

pub helper server_clock(reported: Moment) {
  pub var now = reported
  var first_report = reported

  task tick {
    restart on reported

    // After Back, a screen starts from a report that may be minutes old.
    if @offset is none or reported != @first_report { @offset = reported - Clock.now() }
    loop {
      @now = Clock.now() + (@offset else 0s)
      await sleep(1s)
    }
  }
}
