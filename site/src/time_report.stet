// Works out the server's time from the last that it reported.

// The server's time, and what the device's two clocks said as it came.
pub data TimeReport { server: Moment, wall: Moment, steady: MonotonicTime }

// A device's wall clock can be put back, and its steady one can stop while it sleeps. Either would
// keep a reading too young, so this goes by whichever has moved further.
pub fn TimeReport.server_time(self, wall: Moment, steady: MonotonicTime) -> Moment {
  claim result >= @server + (wall - @wall) and result >= @server + (steady - @steady)
  claim result == @server + (wall - @wall) or result == @server + (steady - @steady)

  @server + max(wall - @wall, steady - @steady)
}

pub fn TimeReport.hear(edit self, reported: Moment, wall: Moment, steady: MonotonicTime) {
  self = TimeReport { server: reported, wall, steady }
}
