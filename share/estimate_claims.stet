// The rules of the count, which are proved for every log, every list of zones and every time.
part of estimate

// Two visits never add a zone's people twice. After a visit, the zone counts just as if that were
// its only one, and every other zone counts as it did.
pub proof fn only_the_latest_counts(zone: Zone, log: [Reading], now: Moment) {
  require log.size > 0 and log[log.size - 1].withdrawn_at is none

  spec last = log.size - 1
  claim if log[last].zone_id == zone.id {
    in_zone(zone, log, now) == in_zone(zone, log[last..], now)
  } else {
    in_zone(zone, log, now) == in_zone(zone, log[..last], now)
  }
}

// With no new readings, the range can only widen.
pub proof fn waiting_never_narrows(zones: [Zone], log: [Reading], now: Moment, later: Moment) {
  require now <= later and every entry in log { entry.taken_at <= now }
  claim total(zones, log, later).low <= total(zones, log, now).low
  claim total(zones, log, later).high >= total(zones, log, now).high
}

// Whether a zone could hold this many people, if its reading is right. With no recent reading,
// that's up to five to a square meter.
spec fn could_hold(zone: Zone, people: Int, log: [Reading], now: Moment) -> Bool {
  area = zone.details.area
  match known_density(log, zone.id, now) {
    some(band) => area * band.low <= people * 10 <= area * band.high
    none => 0 <= people <= 5 * area
  }
}

// The harm that must never happen is that an honest organizer is called a liar. `people` is how
// many are really in each zone.
pub proof fn a_true_claim_is_plausible(
  zones: [Zone],
  people: [Int],
  claimed: Int,
  log: [Reading],
  now: Moment,
) {
  require people.size == zones.size and claimed == people.sum()
  require every i in 0..zones.size { could_hold(zones[i], people[i], log, now) }
  claim total(zones, log, now).judge(claimed) is :plausible
}
