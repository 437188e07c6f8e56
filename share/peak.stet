// The crowd at its largest in a period. Counting afresh at each reading would take too long in a
// long log, so this finds when each reading starts and stops counting, and keeps a running total.
part peak_claims
part peak_steps

import ./density { Density }
import ./estimate
import ./headcount { End, Headcount }
import ./period { Period }
import ./reading { Reading, clock_slack, known_density, taken_by }
import ./zone { Area, Zone }

// `low_at` and `high_at` are the earliest times that reach each end of `range`. A zone has a gap if
// it had no recent reading at some instant.
pub data Peak {
  period: Period,
  range: Headcount,
  low_at: Moment,
  high_at: Moment,
  zones_with_gaps: Int,
}

pub fn Peak.new(zones: [Zone], log: [Reading], period: Period) -> Peak {
  claim result.period == period
  claim every end: End { is_highest(zones, log, result, end) }
  claim result.zones_with_gaps == zones.count(zone => ever_lacks_a_reading(zone, log, period))

  stints = stints_by_zone(log, period)
  changes = all_changes(zones, stints, period)
  prove every at: Moment {
    every end: End {
      if period.has(at) {
        end_at(zones, log, end, at) == unread(zones, end) + level_at(changes, end, at)
      }
    }
  } by {
    if period.has(at) { zones_add_up(zones, log, stints, end, at) }
  }

  (low_at, low) = summit(changes, :low, period)
  (high_at, high) = summit(changes, :high, period)
  capacity = estimate.total(zones, [], period.start).high
  prove unread(zones, :low) == 0 and unread(zones, :high) == capacity
  prove every zone in zones {
    has_gap(stints_of(stints, zone.id), period) == ever_lacks_a_reading(zone, log, period)
  }

  Peak {
    period,
    range: Headcount { low, high: capacity + high },
    low_at,
    high_at,
    zones_with_gaps: zones.count(zone => has_gap(stints.get(zone.id) else [], period)),
  }
}

pub fn Peak.time_of(self, end: End) -> Moment {
  if end is :low { @low_at } else { @high_at }
}

// The time for which a zone counted by one reading.
data Stint { period: Period, density: Density }

// Each zone's stints within the period, newest first.
fn stints_by_zone(log: [Reading], period: Period) -> Map<Text, List<Stint>> {
  claim every id: Text { are_in_order(stints_of(result, id), period) }
  claim every id: Text {
    every at: Moment {
      if period.has(at) {
        density_in(stints_of(result, id), at) == density_at(log, id, at)
      }
    }
  }

  var stints = Map<Text, List<Stint>>(), replaced_at = Map<Text, Moment>(), logged_at = period.end
  for i, entry in reverse log {
    invariant logged_at <= period.end
    invariant every at: Moment {
      if period.has(at) { (logged_at <= at) == (i < taken_by(log, at).size) }
    }

    invariant every id: Text {
      logged_at <= (replaced_at.get(id) else period.end) <= period.end
    }

    invariant every id: Text { are_in_order(stints_of(stints, id), period) }
    invariant every id: Text {
      every stint in stints_of(stints, id) {
        (replaced_at.get(id) else period.end) <= stint.period.start
      }
    }

    invariant every id: Text {
      every at: Moment {
        if period.has(at) {
          if (replaced_at.get(id) else period.end) <= at {
            density_in(stints_of(stints, id), at) == density_at(log, id, at)
          } else {
            has_none_from(log, i, id, at)
          }
        }
      }
    }

    // A reading is in the log by the time of any that follows it, even if a wrong clock dated it
    // later.
    logged_at = min(logged_at, entry.taken_at)
    if entry.withdrawn_at is not none { continue }

    start = max(period.start, max(logged_at, entry.taken_at - clock_slack))
    end = min(entry.stale_at(), replaced_at.get(entry.zone_id) else period.end)
    replaced_at[entry.zone_id] = logged_at
    if start < end {
      stint = Stint { period: Period { start, end }, density: entry.density }
      stints.get_or_insert(entry.zone_id, []).push(stint)
    }
  }

  stints
}

fn has_gap(stints: [Stint], period: Period) -> Bool {
  proved require are_in_order(stints, period)
  claim result == any at: Moment { period.has(at) and density_in(stints, at) is none }

  var covered_from = period.end
  for i, stint in stints {
    invariant covered_from == if i == 0 { period.end } else { stints[i - 1].period.start }
    invariant every at: Moment {
      if covered_from <= at < period.end { density_in(stints, at) is not none }
    }

    if stint.period.end < covered_from { return true }
    covered_from = stint.period.start
  }

  period.start < covered_from
}

// At this time, each end of the range moves by so many people.
data Change { at: Moment, by: Headcount }

// Every zone's changes, in the order of their times.
fn all_changes(zones: [Zone], stints: Map<Text, List<Stint>>, period: Period) -> List<Change> {
  proved require every id: Text { are_in_order(stints_of(stints, id), period) }
  claim are_sorted(result, period)
  claim every at: Moment {
    every end: End {
      level_at(result, end, at) == zones.sum(zone => narrowed(zone, stints, end, at))
    }
  }

  var changes = List<Change>()
  for i, zone in zones {
    invariant every change in changes { period.start <= change.at }
    invariant every at: Moment {
      every end: End {
        level_at(changes, end, at) == zones[..i].sum(it => narrowed(it, stints, end, at))
      }
    }

    (area, own) = (zone.details.area, stints.get(zone.id) else [])
    prove every at: Moment {
      every end: End {
        own.sum(stint => narrowing(area, stint, end, at)) == narrowed(zone, stints, end, at)
      }
    } by {
      one_stint_counts(area, own, period, end, at)
    }

    changes.append(changes_in(area, own))
  }

  spec unsorted = changes
  changes.sort_by(change => change.at)
  prove every at: Moment {
    every end: End { level_at(changes, end, at) == level_at(unsorted, end, at) }
  }

  changes
}

// A stint narrows its zone from empty to packed, and its end undoes that.
fn changes_in(area: Area, stints: [Stint]) -> List<Change> {
  claim every change in result {
    any stint in stints { stint.period.start <= change.at }
  }

  claim every at: Moment {
    every end: End {
      level_at(result, end, at) == stints.sum(stint => narrowing(area, stint, end, at))
    }
  }

  packed = Headcount.for_area(area, none).high
  var changes = List<Change>()
  for stint in stints {
    Headcount { low, high } = Headcount.for_area(area, stint.density)
    changes.push(Change { at: stint.period.start, by: Headcount { low, high: high - packed } })
    changes.push(Change { at: stint.period.end, by: Headcount { low: -low, high: packed - high } })
  }

  changes
}

// The earliest time at which the changes so far add up to the most, and that sum.
fn summit(changes: [Change], end: End, period: Period) -> (Moment, Int) {
  proved require are_sorted(changes, period)
  claim is_summit(changes, end, period.start, period.end, result.0, result.1)

  var best_at = period.start, best = 0, level = 0
  for i, change in changes {
    invariant if period.start < settled_until(changes, i, period) {
      is_summit(changes, end, period.start, settled_until(changes, i, period), best_at, best)
    }

    level += change.by.at(end)

    // Halfway through an instant's changes, the sum is one that never stood.
    if changes.get(i + 1)?.at == change.at { continue }
    prove every at: Moment {
      if change.at <= at < settled_until(changes, i + 1, period) {
        level_at(changes, end, at) == level
      }
    } by {
      if change.at <= at < settled_until(changes, i + 1, period) {
        level_between(changes, end, i + 1, at)
      }
    }

    if change.at == period.start or (change.at < period.end and level > best) {
      best_at = change.at
      best = level
    }
  }

  (best_at, best)
}
