// The rules of the peak, which are proved for every log, every list of zones and every period.
part of peak

// One end of the range at an instant, as the report works out the past.
spec fn end_at(zones: [Zone], log: [Reading], end: End, at: Moment) -> Int {
  zones.sum(zone => estimate.in_zone(zone, taken_by(log, at), at).at(end))
}

spec fn density_at(log: [Reading], zone_id: Str, at: Moment) -> Density? {
  known_density(taken_by(log, at), zone_id, at)
}

// This end of the peak is that end of the range at one instant in the period. The range's is never
// higher in the period, and was lower until then.
spec fn is_highest(zones: [Zone], log: [Reading], peak: Peak, end: End) -> Bool {
  (reached, most) = (peak.time_of(end), peak.range.at(end))
  peak.period.has(reached) and end_at(zones, log, end, reached) == most and every at: Moment {
    if peak.period.has(at) {
      end_at(zones, log, end, at) <= most and (at >= reached or end_at(zones, log, end, at) < most)
    }
  }
}

spec fn ever_lacks_a_reading(zone: Zone, log: [Reading], period: Period) -> Bool {
  any at: Moment { period.has(at) and density_at(log, zone.id, at) is none }
}

// The workings at an end's time add up to that end, so no two moments are ever added together.
pub proof fn each_end_is_one_instants(zones: [Zone], log: [Reading], period: Period, end: End) {
  spec peak = Peak(zones, log, period)
  spec at = peak.time_of(end)
  claim period.start <= at < period.end
  claim match end {
    :low => estimate.total(zones, taken_by(log, at), at).low == peak.range.low
    :high => estimate.total(zones, taken_by(log, at), at).high == peak.range.high
  }
}

// The harm that must never happen is that an honest organizer is called a liar. `crowd` is how many
// people were really there at each instant, and it was at its largest at `busiest`.
pub proof fn a_true_peak_is_plausible(
  zones: [Zone],
  log: [Reading],
  period: Period,
  crowd: fn(Moment) -> Int,
  busiest: Moment,
) {
  require period.start <= busiest < period.end
  require every at: Moment {
    if period.start <= at < period.end {
      end_at(zones, log, :low, at) <= crowd(at) <= end_at(zones, log, :high, at)
        and crowd(at) <= crowd(busiest)
    }
  }

  spec range = Peak(zones, log, period).range
  claim range.low <= crowd(busiest) <= range.high and range.judge(crowd(busiest)) is :plausible
}

// Readings that are taken once the period is over change nothing in its peak.
pub proof fn later_readings_change_nothing(
  zones: [Zone],
  log: [Reading],
  earlier: Int,
  period: Period,
) {
  require 0 <= earlier <= log.size
    and every i in earlier..log.size { log[i].taken_at >= period.end }
  claim Peak(zones, log, period) == Peak(zones, log[..earlier], period)

  prove every at: Moment {
    if period.has(at) { identical(taken_by(log, at), taken_by(log[..earlier], at)) }
  }

  prove every at: Moment {
    every end: End {
      if period.has(at) {
        end_at(zones, log, end, at) == end_at(zones, log[..earlier], end, at)
      }
    }
  }

  prove every zone in zones {
    ever_lacks_a_reading(zone, log, period) == ever_lacks_a_reading(zone, log[..earlier], period)
  }

  spec after = Peak(zones, log, period)
  spec before = Peak(zones, log[..earlier], period)
  prove after.zones_with_gaps == before.zones_with_gaps
  prove every end: End {
    after.range.at(end) == before.range.at(end) and after.time_of(end) == before.time_of(end)
  }
}
