// From zones and their readings to a plausible headcount. The page runs this too, so its bar goes
// on widening when a crowd has swamped the phone network.
part estimate_claims

import ./density { Density }
import ./headcount { Headcount }
import ./reading { Reading, known_density }
import ./zone { Zone }

pub fn in_zone(zone: Zone, log: [Reading], now: Moment) -> Headcount {
  spec area = zone.details.area
  claim match known_density(log, zone.id, now) {
    some(band) => result.low == area * band.low / 10 and result.high == (area * band.high + 9) / 10
    none => result.low == 0 and result.high == 5 * area
  }

  Headcount.for_area(zone.details.area, known_density(log, zone.id, now))
}

pub fn total(zones: [Zone], log: [Reading], now: Moment) -> Headcount {
  claim result.low == zones.sum(zone => in_zone(zone, log, now).low)
  claim result.high == zones.sum(zone => in_zone(zone, log, now).high)

  // However many visits there have been, it never counts more people than the place can hold.
  claim 0 <= result.low <= result.high <= zones.sum(zone => 5 * zone.details.area)

  Headcount {
    low: zones.sum(zone => in_zone(zone, log, now).low),
    high: zones.sum(zone => in_zone(zone, log, now).high),
  }
}

// The zone whose checking is sure to narrow the range most, or the first of them in a tie. It's
// none if every zone has a recent reading.
pub fn best_to_check(zones: [Zone], log: [Reading], now: Moment) -> Zone? {
  claim (result is none) == every zone in zones { known_density(log, zone.id, now) is not none }
  claim if result is some(best) {
    zones.has(best)
      and every other in zones { sure_gain(other, log, now) <= sure_gain(best, log, now) }
  }

  unknown = zones.filter(zone => known_density(log, zone.id, now) is none)
  unknown.max_by(zone => zone.details.area)
}

// The least that a new reading of this zone would take off the range's width, whatever it found.
pub fn sure_gain(zone: Zone, log: [Reading], now: Moment) -> Int {
  spec before = in_zone(zone, log, now).width()
  claim every found: Density {
    before - Headcount.for_area(zone.details.area, found).width() >= result
  }

  claim any found: Density {
    before - Headcount.for_area(zone.details.area, found).width() == result
  }

  // No band is wider than the last.
  in_zone(zone, log, now).width() - Headcount.for_area(zone.details.area, :packed).width()
}
