// Works out the server's time from the last that it reported.

// The server's time, and what the device's two clocks said as it came.
pub data TimeReport { server: Moment, wall: Moment, steady: MonotonicTime }

// A device's wall clock can be put back, and its steady one can stop while it sleeps. Either would
// keep a reading too young, so this goes by whichever has moved further.
pub fn TimeReport.server_time(self, wall: Moment, steady: MonotonicTime) -> Moment {
  claim result >= @server + (wall - @wall) and result >= @server + (steady - @steady)
  claim result == @server + (wall - @wall) or result == @server + (steady - @steady)

  @server + max(wall - @wall, steady - @steady)
}

test "time passes on a phone whose clock is put back, and on one that sleeps" {
  (server, steady) = (Clock.now(), Clock.monotonic())
  report = TimeReport { server, wall: server + 3h, steady }
  expect report.server_time(report.wall - 1h, steady + 25m) == server + 25m
  expect report.server_time(report.wall + 25m, steady + 1s) == server + 25m
}

test "a phone that sleeps after its clock is put back counts all of that sleep" {
  (server, steady) = (Clock.now(), Clock.monotonic())
  var report = TimeReport { server, wall: server, steady }
  expect report.server_time(server - 1h, steady + 1m) == server + 1m
  expect report.server_time(server - 1h + 25m, steady + 1m) == server + 26m
}
