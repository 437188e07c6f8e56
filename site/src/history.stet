// The range as it stood at earlier times, worked out again from the readings that still stand.
import ../../share/estimate
import ../../share/field_log { FieldLog }
import ../../share/headcount { Headcount, Verdict }
import ../../share/period { Period }
import ../../share/reading { Reading, latest, recent_minutes, taken_by }
import ../../share/zone { Zone }

pub data Point { at: Moment, range: Headcount, verdict: Verdict? }

const most_steps = 180

// The log as it was at that time. By now every reading has been taken, even one that a wrong clock
// dated later, and leaving that out would bring back the one that it replaced.
pub fn readings_until(log: [Reading], at: Moment, now: Moment) -> [Reading] {
  claim result.size <= log.size and identical(result, log[..result.size])
  claim every i in result.size..log.size { log[i].taken_at > at }
  claim if at >= now {
    result.size == log.size
  } else if result.last() is some(last) {
    last.taken_at <= at
  }

  if at >= now { return log }
  taken_by(log, at)
}

// A point for each minute that has evidence, or every few in a long event. They run until now, or
// until every reading has gone stale.
pub fn points(log: FieldLog, now: Moment) -> List<Point> {
  claim result.is_empty() == every entry in log.readings { entry.withdrawn_at is not none }
  claim every point in result { point.at <= now and is_counted(log, point, now) }

  // A paused log has no verdict for any time.
  claim if log.zoning.is_paused {
    every point in result { point.verdict is none }
  }

  // The report doesn't contradict the bar.
  claim if result.last() is some(point) {
    is_total(point.range, log.zones, log.readings, now) and every entry in log.readings {
      if entry.withdrawn_at is none and now <= entry.stale_at() { point.at == now }
    }
  }

  standing = log.readings.filter(entry => entry.withdrawn_at is none)
  newest = standing.max_by(entry => entry.taken_at) else return []
  end = min(now, newest.stale_at())
  minutes = minutes_with_evidence(standing, end)

  // A longer step could pass right over a reading.
  step = minutes.size.ceil_div(most_steps).clamp(1, recent_minutes)
  var times = List<Moment>()
  for i in 0..minutes.size by step { times.push(minutes[i]) }
  times.push(end)
  if end < now {
    proof a_stale_log_stays_the_same(log, end, now)
  }

  points_at(log, times, now)
}

proof fn a_stale_log_stays_the_same(log: FieldLog, at: Moment, now: Moment) {
  require at < now
  require every entry in log.readings { entry.withdrawn_at is not none or entry.stale_at() <= at }

  spec then = readings_until(log.readings, at, now)
  claim every zone in log.zones {
    estimate.in_zone(zone, then, at) == estimate.in_zone(zone, log.readings, now)
  }
}

// Each minute in which a reading is recent. A lull keeps only its first, so that a quiet night
// doesn't crowd out the event.
fn minutes_with_evidence(standing: [Reading], end: Moment) -> List<Moment> {
  claim every at in result { at < end }
  claim are_in_order(result)

  var minutes = List<Moment>()
  for entry in standing.sorted_by(it => it.taken_at) {
    var at = entry.taken_at.round_up(1m)
    if minutes.last() is some(last) { at = max(at, last + 1m) }
    while at < min(end, entry.stale_at() + 1m) {
      minutes.push(at)
      at += 1m
    }
  }

  minutes
}

// The times are in order, so this reads the log once. Searching it for each zone at each time would
// take seconds in a long event.
fn points_at(log: FieldLog, times: [Moment], now: Moment) -> List<Point> {
  proved require are_in_order(times)
  claim result.size == times.size
    and every i in 0..times.size { result[i].at == times[i] and is_counted(log, result[i], now) }

  var found = List<Point>(), latest_of = Map<Text, Reading>(), done = 0
  for i, at in times {
    invariant done == if i == 0 { 0 } else { readings_until(log.readings, times[i - 1], now).size }
    invariant every id: Text { latest_of.get(id) == latest(log.readings[..done], id) }
    invariant found.size == i
      and every j in 0..i { found[j].at == times[j] and is_counted(log, found[j], now) }

    then = readings_until(log.readings, at, now)
    for position in done..then.size {
      invariant every id: Text { latest_of.get(id) == latest(log.readings[..position], id) }

      entry = then[position]
      if entry.withdrawn_at is none { latest_of[entry.zone_id] = entry }
    }

    done = then.size
    kept = log.zones.filter_map(zone => latest_of.get(zone.id))
    prove every zone in log.zones { latest(kept, zone.id) == latest(then, zone.id) }
    prove every zone in log.zones {
      estimate.in_zone(zone, kept, at) == estimate.in_zone(zone, then, at)
    }

    range = estimate.total(log.zones, kept, at)
    found.push(Point { at, range, verdict: log.judge(range).verdict() })
  }

  found
}

spec fn are_in_order(times: [Moment]) -> Bool {
  every j in 0..times.size {
    every i in 0..j { times[i] <= times[j] }
  }
}

spec fn is_counted(log: FieldLog, point: Point, now: Moment) -> Bool {
  is_total(point.range, log.zones, readings_until(log.readings, point.at, now), point.at)
    and point.verdict == log.judge(point.range).verdict()
}

// This is what `estimate.total` claims of its answer, and so of the bar's range.
spec fn is_total(range: Headcount, zones: [Zone], log: [Reading], at: Moment) -> Bool {
  range.low == zones.sum(zone => estimate.in_zone(zone, log, at).low)
    and range.high == zones.sum(zone => estimate.in_zone(zone, log, at).high)
}

// The positions of the first and last points that cover any of the period, or none if it's off the
// chart. Each stands for the time until the next, so a period between two points has one too.
pub fn covering(points: [Point], period: Period) -> (Int, Int)? {
  if (try points.last()).at < period.start { return none }
  first = points.find_last_where(point => point.at <= period.start) else 0
  (first, try points.find_last_where(point => point.at < period.end))
}
