// What the proof of the running total says about each of its stages.
part of peak

spec fn stints_of(stints: Map<Text, List<Stint>>, zone_id: Text) -> List<Stint> {
  stints.get(zone_id) else []
}

// They're within the period, newest first, and don't overlap.
spec fn are_in_order(stints: [Stint], period: Period) -> Bool {
  every j in 0..stints.size {
    period.start <= stints[j].period.start
      and stints[j].period.end <= period.end
      and every i in 0..j { stints[j].period.end <= stints[i].period.start }
  }
}

spec fn density_in(stints: [Stint], at: Moment) -> Density? {
  stints.first_where(stint => stint.period.has(at))?.density
}

// The log of that time has no standing reading of the zone from this position on.
spec fn has_none_from(log: [Reading], position: Int, zone_id: Str, at: Moment) -> Bool {
  every i in position..taken_by(log, at).size {
    log[i].zone_id != zone_id or log[i].withdrawn_at is not none
  }
}

// How far a stint moves one end of its zone's range from empty or packed, at that time.
spec fn narrowing(area: Area, stint: Stint, end: End, at: Moment) -> Int {
  if not stint.period.has(at) { return 0 }
  Headcount.for_area(area, stint.density).at(end) - Headcount.for_area(area, none).at(end)
}

spec fn are_sorted(changes: [Change], period: Period) -> Bool {
  every j in 0..changes.size {
    period.start <= changes[j].at and every i in 0..j { changes[i].at <= changes[j].at }
  }
}

spec fn level_at(changes: [Change], end: End, at: Moment) -> Int {
  changes.sum(change => if change.at <= at { change.by.at(end) } else { 0 })
}

spec fn is_summit(
  changes: [Change],
  end: End,
  from: Moment,
  until: Moment,
  reached: Moment,
  most: Int,
) -> Bool {
  from <= reached < until and level_at(changes, end, reached) == most and every at: Moment {
    if from <= at < until {
      level_at(changes, end, at) <= most and (at >= reached or level_at(changes, end, at) < most)
    }
  }
}

// How far all of a zone's stints move it.
spec fn narrowed(zone: Zone, stints: Map<Text, List<Stint>>, end: End, at: Moment) -> Int {
  area = zone.details.area
  Headcount.for_area(area, density_in(stints_of(stints, zone.id), at)).at(end)
    - Headcount.for_area(area, none).at(end)
}

proof fn one_stint_counts(area: Area, stints: [Stint], period: Period, end: End, at: Moment) {
  require are_in_order(stints, period)
  claim stints.sum(stint => narrowing(area, stint, end, at))
    == Headcount.for_area(area, density_in(stints, at)).at(end)
      - Headcount.for_area(area, none).at(end)

  if stints.size > 0 { one_stint_counts(area, stints[1..], period, end, at) }
}

spec fn unread(zones: [Zone], end: End) -> Int {
  zones.sum(zone => Headcount.for_area(zone.details.area, none).at(end))
}

proof fn zones_add_up(
  zones: [Zone],
  log: [Reading],
  stints: Map<Text, List<Stint>>,
  end: End,
  at: Moment,
) {
  require every id: Text {
    density_in(stints_of(stints, id), at) == density_at(log, id, at)
  }

  claim end_at(zones, log, end, at)
    == unread(zones, end) + zones.sum(it => narrowed(it, stints, end, at))
}

// Once so many changes have been added up, the level is known until this time.
spec fn settled_until(changes: [Change], done: Int, period: Period) -> Moment {
  min(changes.get(done)?.at else period.end, period.end)
}

proof fn level_between(changes: [Change], end: End, done: Int, at: Moment) {
  require 0 <= done <= changes.size
  require every i in 0..changes.size { (changes[i].at <= at) == (i < done) }
  claim level_at(changes, end, at) == changes[..done].sum(it => it.by.at(end))
}
