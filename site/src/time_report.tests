test "time passes on a phone whose clock is put back, and on one that sleeps" {
  (server, steady) = (Clock.now(), Clock.monotonic())
  wall = server + 3h
  var put_back = TimeReport { server, wall, steady }, asleep = TimeReport { server, wall, steady }
  expect put_back.advance(wall - 1h, steady + 25m) == server + 25m
  expect asleep.advance(wall + 25m, steady + 1s) == server + 25m
}

test "a phone that sleeps after its clock is put back counts all of that sleep" {
  (server, steady) = (Clock.now(), Clock.monotonic())
  var report = TimeReport { server, wall: server, steady }
  expect report.advance(server - 1h, steady + 1m) == server + 1m
  expect report.advance(server - 1h + 25m, steady + 1m) == server + 26m
}

type Mishap = no_signal | sleep | clock_put_back | late_report

test "once a page has the server's time, no run of mishaps loses it" (steps: List<(Mishap, u16)>) {
  var truth = Clock.now(), wall = Clock.now() + 3h, steady = Clock.monotonic()
  var report = TimeReport { server: truth, wall, steady }
  for (mishap, seconds) in steps {
    length = 1s * Int(seconds)
    match mishap {
      :no_signal | :sleep => {
        truth += length
        wall += length
        if mishap is :no_signal { steady += length }
      }
      :clock_put_back => wall -= length
      :late_report => report.catch_up(truth - length, wall, steady)
    }

    expect report.advance(wall, steady) == truth
  }
}
