// Works out the server's time from what it has reported.

// The server's time as it was last worked out, and what the device's two clocks said then.
pub data TimeReport { server: Moment, wall: Moment, steady: MonotonicTime }

// A device's wall clock can be put back, and its steady one can stop while it sleeps. Either would
// keep a reading too young, so this goes by whichever has moved further.
pub fn TimeReport.age(self, wall: Moment, steady: MonotonicTime) -> Duration {
  max(wall - @wall, steady - @steady)
}

// Brings the report up to date, and returns the server's time.
pub fn TimeReport.advance(edit self, wall: Moment, steady: MonotonicTime) -> Moment {
  claim result == old @server + max(wall - old @wall, steady - old @steady)
  claim self == TimeReport { server: result, wall, steady }

  self = TimeReport { server: @server + @age(wall, steady), wall, steady }
  @server
}

// A reported time may have been held up by the network, or kept for Back. So it only shows that
// it's at least that late.
pub fn TimeReport.catch_up(edit self, reported: Moment, wall: Moment, steady: MonotonicTime) {
  @server = max(@advance(wall, steady), reported)
}

// Takes an answer that was asked for `waited` ago. Only this can put the time back.
pub fn TimeReport.correct(edit self, answer: Moment, waited: Duration) {
  // Whenever the server answered, a time that was right stays right, and a wrong one is then out by
  // no more than the wait.
  claim every truth: Moment {
    if answer <= truth <= answer + waited {
      (old @server != truth or @server == truth)
        and (@server.micros() - truth.micros()).abs() <= waited.micros().abs()
    }
  }

  @server = max(answer, min(@server, answer + waited))
}
