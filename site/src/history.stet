// The range as it stood at earlier times, worked out again from the readings that still stand.
import ../../share/estimate
import ../../share/field_log { FieldLog }
import ../../share/headcount { Headcount }
import ../../share/reading { Reading }

pub data Point { at: Moment, range: Headcount }

const most_steps = 180

// The log as it was at that time.
pub fn readings_until(log: [Reading], at: Moment) -> [Reading] {
  log[..(log.find_last_where(entry => entry.taken_at <= at) else -1) + 1]
}

// A point for each minute, or every few in a long event. They run from the first reading until now,
// or until the last has gone stale.
pub fn points(log: FieldLog, now: Moment) -> List<Point> {
  first = log.readings.first() else return []
  last = log.readings.last() else return []
  (start, end) = (first.taken_at.round_up(1m), min(now, last.stale_at()))
  step = max(1m, ((end - start) / most_steps).round_up(1m))

  var found = List<Point>(), at = start
  while at < end {
    found.push(point_at(log, at))
    at += step
  }

  found.push(point_at(log, end))
  found
}

fn point_at(log: FieldLog, at: Moment) -> Point {
  Point { at, range: estimate.total(log.zones, readings_until(log.readings, at), at) }
}
