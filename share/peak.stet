// The crowd at its largest in a period. Counting afresh at each reading would take too long in a
// long log, so this finds when each reading starts and stops counting, and keeps a running total.
import ./density { Density }
import ./estimate
import ./headcount { End, Headcount }
import ./period { Period }
import ./reading { Reading, clock_slack }
import ./zone { Area, Zone }

// `low_at` and `high_at` are the earliest times that reach each end of `range`. A zone has a gap if
// it had no recent reading at some instant.
pub data Peak {
  period: Period,
  range: Headcount,
  low_at: Moment,
  high_at: Moment,
  zones_with_gaps: Int,
}

pub fn Peak.new(zones: [Zone], log: [Reading], period: Period) -> Peak {
  stints = stints_by_zone(log, period)
  changes = zones
    .flat_map(zone => changes_in(zone.details.area, stints.get(zone.id) else []))
    .sorted_by(change => change.at)
  (low_at, low) = summit(changes, :low, period)
  (high_at, high) = summit(changes, :high, period)
  capacity = estimate.total(zones, [], period.start).high
  Peak {
    period,
    range: Headcount { low, high: capacity + high },
    low_at,
    high_at,
    zones_with_gaps: zones.count(zone => has_gap(stints.get(zone.id) else [], period)),
  }
}

pub fn Peak.time_of(self, end: End) -> Moment {
  if end is :low { @low_at } else { @high_at }
}

// The time for which a zone counted by one reading.
data Stint { period: Period, density: Density }

// Each zone's stints within the period, newest first.
fn stints_by_zone(log: [Reading], period: Period) -> Map<Text, List<Stint>> {
  var stints = Map<Text, List<Stint>>(), replaced_at = Map<Text, Moment>(), logged_at = period.end
  for _, entry in reverse log {
    // A reading is in the log by the time of any that follows it, even if a wrong clock dated it
    // later.
    logged_at = min(logged_at, entry.taken_at)
    if entry.withdrawn_at is not none { continue }

    start = max(period.start, max(logged_at, entry.taken_at - clock_slack))
    end = min(entry.stale_at(), replaced_at.get(entry.zone_id) else period.end)
    replaced_at[entry.zone_id] = logged_at
    if start < end {
      stint = Stint { period: Period { start, end }, density: entry.density }
      stints.get_or_insert(entry.zone_id, []).push(stint)
    }
  }

  stints
}

fn has_gap(stints: [Stint], period: Period) -> Bool {
  var covered_from = period.end
  for stint in stints {
    if stint.period.end < covered_from { return true }
    covered_from = stint.period.start
  }

  period.start < covered_from
}

// At this time, each end of the range moves by so many people.
data Change { at: Moment, by: Headcount }

// A stint narrows its zone from empty to packed, and its end undoes that.
fn changes_in(area: Area, stints: [Stint]) -> List<Change> {
  packed = Headcount.for_area(area, none).high
  var changes = List<Change>()
  for stint in stints {
    Headcount { low, high } = Headcount.for_area(area, stint.density)
    changes.push(Change { at: stint.period.start, by: Headcount { low, high: high - packed } })
    changes.push(Change { at: stint.period.end, by: Headcount { low: -low, high: packed - high } })
  }

  changes
}

// The earliest time at which the changes so far add up to the most, and that sum.
fn summit(changes: [Change], end: End, period: Period) -> (Moment, Int) {
  var best_at = period.start, best = 0, level = 0
  for i, change in changes {
    level += change.by.at(end)

    // Halfway through an instant's changes, the sum is one that never stood.
    if changes.get(i + 1)?.at == change.at { continue }
    if change.at == period.start or (change.at < period.end and level > best) {
      best_at = change.at
      best = level
    }
  }

  (best_at, best)
}
