// The range as it stood at earlier times, worked out again from the readings that still stand.
import ../../share/estimate
import ../../share/field_log { FieldLog }
import ../../share/headcount { Headcount }
import ../../share/reading { Reading }

pub data Point { at: Moment, range: Headcount }

const most_steps = 180

// The log as it was at that time. By now every reading has been taken, even one that a wrong clock
// dated later, and leaving that out would bring back the one that it replaced.
pub fn readings_until(log: [Reading], at: Moment, now: Moment) -> [Reading] {
  claim result.size <= log.size and identical(result, log[..result.size])
  claim every i in result.size..log.size { log[i].taken_at > at }
  claim if at >= now {
    result.size == log.size
  } else if result.last() is some(last) {
    last.taken_at <= at
  }

  if at >= now { return log }
  log[..(log.find_last_where(entry => entry.taken_at <= at) else -1) + 1]
}

// A point for each minute, or every few in a long event. They run from the first reading until now,
// or until the last has gone stale.
pub fn points(log: FieldLog, now: Moment) -> List<Point> {
  claim result.is_empty() == log.readings.is_empty()
  claim every point in result {
    point.at <= now
      and point.range
        == estimate.total(log.zones, readings_until(log.readings, point.at, now), point.at)
  }

  // The report doesn't contradict the bar.
  claim if log.readings.last() is some(newest) and now <= newest.stale_at() {
    result.last() is some(point) and point.at == now and point.range == log.finding(now).range
  }

  first = log.readings.first() else return []
  last = log.readings.last() else return []
  (start, end) = (first.taken_at.round_up(1m), min(now, last.stale_at()))
  step = max(1m, ((end - start) / most_steps).round_up(1m))

  var found = List<Point>(), at = start
  while at < end {
    found.push(point_at(log, at, now))
    at += step
  }

  found.push(point_at(log, end, now))
  found
}

fn point_at(log: FieldLog, at: Moment, now: Moment) -> Point {
  Point { at, range: estimate.total(log.zones, readings_until(log.readings, at, now), at) }
}
