import ../../share/helpers { log_with, minute, seen, square, withdrawn }

test "each minute counts the readings that had been taken by then, and still stand" {
  log = log_with([
    seen("lawn", :dense, 0), withdrawn(seen("lawn", :packed, 1)), seen("lawn", :loose, 2),
  ])
  expect points(log, minute(3)).map(point => point.range.range_text())
    == ["2,000–4,500", "2,000–4,500", "1,000–3,500", "1,000–3,500"]
}

test "however long a lull is, the history has at most 181 points, in order, from end to end" {
  length = each(0, 160, 161, 1_440, 500_000)
  log = log_with([seen("lawn", :dense, 0), seen("lawn", :loose, length)])
  times = points(log, minute(length + 60)).map(point => point.at)
  expect times.size <= 181 and times == times.sorted()
  expect times.first() == minute(0) and times.last() == minute(length + 20)
}

test "a long event's points are thinned, but never to over twenty minutes apart" {
  (hours, step) = each((2, 1m), (3, 1m), (12, 4m), (60, 20m), (100, 20m))
  log = log_with(List.filled_by(hours * 4, i => seen("lawn", :dense, i * 15)))
  times = points(log, minute(hours * 60)).map(point => point.at)
  expect times == List.filled_by(1h * hours / step + 1, i => minute(0) + step * i)
}

data Visit { is_lawn: Bool, day: u8, minutes: u8, is_withdrawn: Bool }

// The times come in any order, as they can when the server's clock is put back.
test "the history misses no reading that stands, and a withdrawn one doesn't move it" (
  visits: List<Visit>,
  today: u8,
  minutes: u8,
) {
  now = minute(Int(today) * 1_440 + minutes)
  log = log_with(visits.map(visit => {
    zone_id = if visit.is_lawn { "lawn" } else { "steps" }
    entry = seen(zone_id, :dense, Int(visit.day) * 1_440 + visit.minutes)
    if visit.is_withdrawn { withdrawn(entry) } else { entry }
  }))

  standing = log.readings.filter(entry => entry.withdrawn_at is none)
  times = points(log, now).map(point => point.at)
  for entry in standing.filter(it => it.taken_at <= now) {
    expect times.any(at => entry.taken_at <= at < entry.taken_at + 20m)
  }

  for point in points(log, now) {
    expect point.range
      == estimate.total(square, readings_until(log.readings, point.at, now), point.at)
  }

  expect times == points(log_with(standing), now).map(point => point.at)
  for i in 1..times.size { expect times[i - 1] < times[i] }
}

test "a period covers the points that stand for any of its time, even in a lull" {
  // The points are minutes 0 to 20, and then 100 to 105.
  chart = points(log_with([seen("lawn", :dense, 0), seen("lawn", :loose, 100)]), minute(105))
  (start, end, covered) = each(
    (5, 15, some((5, 14))),
    (-9, 1, some((0, 0))),
    (40, 50, some((20, 20))),
    (105, 900, some((26, 26))),
    (-9, 0, none),
    (106, 900, none),
  )
  expect covering(chart, Period { start: minute(start), end: minute(end) }) == covered
}
