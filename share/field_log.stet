// All that the team can see of one event.
import ./estimate
import ./event { EventDetails, Stage, Zoning }
import ./headcount { Headcount, Verdict }
import ./peak { Peak }
import ./period { Period }
import ./reading { Reading, latest }
import ./trip { Trip }
import ./zone { Zone }

pub data FieldLog {
  id: Text,
  revision: Int = 0,
  details: EventDetails,
  stage: Stage,
  zoning: Zoning,
  period: Period? = none,
  period_revision: Int = 0,
  reopenings: Int = 0,
  zones: List<Zone>,
  readings: List<Reading>,
  trips: List<Trip>,
}

// `capacity` is how many the zones hold when packed. `verdict` is none until they cover the place.
// `awaits_period` marks a peak that lacks a verdict only because its period isn't over, and
// `awaits_server` a finding that lacks one only because the page may be missing a reading.
pub data Finding {
  range: Headcount,
  capacity: Int,
  claimed: Int,
  verdict: Verdict?,
  is_paused: Bool,
  awaits_period: Bool = false,
  awaits_server: Bool = false,
}

pub fn FieldLog.is_closed(self) -> Bool { @stage is :closed(_) }
pub fn FieldLog.area(self) -> Int { @zones.sum(it => it.details.area) }

// As in "3 zones, 2,000 m² in all".
pub fn FieldLog.zones_text(self) -> Text {
  "{@zones.size.with_noun("zone", "zones")}, {@area().with_commas()} m² in all"
}

// The time by the log's own clock, which stops while it's closed.
pub fn FieldLog.time(self, now: Moment) -> Moment {
  claim match @stage {
    :closed(stopped) => result == stopped
    :setting_up | :open => result == now
  }

  if @stage is :closed(closed_at) { closed_at } else { now }
}

pub fn FieldLog.finding(self, at: Moment) -> Finding {
  claim result.range == estimate.total(@zones, @readings, at) and result.claimed == @details.claimed
  claim (result.verdict is none)
    == (@stage is :setting_up or @zones.is_empty() or @zoning.is_paused)
  claim if result.verdict is some(verdict) {
    (verdict is :plausible) == (result.range.low <= @details.claimed <= result.range.high)
      and (verdict is :too_high) == (@details.claimed > result.range.high)
  }

  claim result.capacity == @zones.sum(zone => 5 * zone.details.area)

  range = estimate.total(@zones, @readings, at)
  claimed = @details.claimed
  capacity = estimate.total(@zones, [], at).high
  Finding { range, capacity, claimed, verdict: @verdict_on(range), is_paused: @zoning.is_paused }
}

// What a range says of the claim, if the zones are known to cover the place.
pub fn FieldLog.verdict_on(self, range: Headcount) -> Verdict? {
  if @stage is :setting_up or @zones.is_empty() or @zoning.is_paused { return none }
  range.judge(@details.claimed)
}

// What the bar shows.
pub fn FieldLog.current_finding(self, now: Moment) -> Finding {
  claim if @stage is :closed(stopped) {
    result == @finding(stopped)
  } else {
    result == @finding(now)
  }

  @finding(@time(now))
}

// The period that the peak is taken over. Closing the log cuts it short, and may leave nothing.
pub fn FieldLog.peak_period(self) -> Period? {
  claim every at: Moment {
    (result is some(kept) and kept.start <= at < kept.end)
      == (@period is some(set)
        and set.start <= at < set.end
        and not (@stage is :closed(stopped) and stopped <= at))
  }

  Period { start, end } = try @period
  cut = if @stage is :closed(closed_at) { min(end, closed_at) } else { end }
  if start < cut { Period { start, end: cut } } else { none }
}

pub fn FieldLog.is_period_over(self, now: Moment) -> Bool {
  claim result == (@peak_period() is some(whole) and (@is_closed() or whole.end <= now))

  @peak_period() is some(whole) and whole.end <= @time(now)
}

// As much of that period as has come, including the present instant.
pub fn FieldLog.period_so_far(self, now: Moment) -> Period? {
  claim if @is_period_over(now) { result == @peak_period() }
  claim every at: Moment {
    (result is some(part) and part.start <= at < part.end)
      == (@peak_period() is some(whole) and whole.start <= at < whole.end and at <= @time(now))
  }

  whole = try @peak_period()
  if @is_period_over(now) { return whole }
  if whole.has(now) { Period { start: whole.start, end: now + 1us } } else { none }
}

pub fn FieldLog.peak_in(self, period: Period?) -> Peak? { Peak(@zones, @readings, try period) }

// A reading is dated before it's written to the disk, and the server only shows it afterward.
const time_to_save = 1s

// Here and below, `heard` is the last time by which this copy of the log is known to have had
// everything. A closed one needs no such word, since it has all that was taken before it closed.
pub fn FieldLog.has_whole_period(self, heard: Moment?) -> Bool {
  claim result
    == (@peak_period() is some(whole)
      and (@is_closed() or (heard is some(at) and whole.end <= at - 1s)))

  whole = @peak_period() else return false
  @is_closed() or (heard is some(at) and whole.end <= at - time_to_save)
}

// What the report says of one time.
pub fn FieldLog.reported_finding(self, at: Moment, heard: Moment?) -> Finding {
  claim result.range == @finding(at).range and result.claimed == @details.claimed
  claim if @is_closed() or (heard is some(last) and at - last <= 1m) {
    result == @finding(at)
  } else {
    result.verdict is none and result.awaits_server == (@finding(at).verdict is not none)
  }

  found = @finding(at)
  if @is_closed() or (heard is some(last) and at - last <= 1m) { return found }
  Finding { ..found, verdict: none, awaits_server: found.verdict is not none }
}

// What the peak's bar shows.
pub fn FieldLog.peak_finding(self, peak: Peak, now: Moment, heard: Moment?) -> Finding {
  claim result.range == peak.range and result.claimed == @details.claimed
  claim (result.verdict is none)
    == (@stage is :setting_up
      or @zones.is_empty()
      or @zoning.is_paused
      or not @is_period_over(now)
      or not @has_whole_period(heard))
  claim if result.verdict is some(given) {
    (given is :plausible) == (peak.range.low <= @details.claimed <= peak.range.high)
      and (given is :too_high) == (@details.claimed > peak.range.high)
  }

  (verdict, is_over) = (@verdict_on(peak.range), @is_period_over(now))
  is_whole = @has_whole_period(heard)
  Finding {
    range: peak.range,
    capacity: estimate.total(@zones, [], now).high,
    claimed: @details.claimed,
    verdict: if is_over and is_whole { verdict } else { none },
    is_paused: @zoning.is_paused,
    awaits_period: verdict is not none and not is_over,
    awaits_server: verdict is not none and is_over and not is_whole,
  }
}

// The log with only the readings that can still count, so that it doesn't grow with the day.
pub fn FieldLog.summary(self) -> FieldLog {
  claim every zone in @zones {
    latest(result.readings, zone.id) == latest(@readings, zone.id)
  }

  readings = @zones.filter_map(zone => latest(@readings, zone.id))
  FieldLog {
    id: @id,
    revision: @revision,
    details: @details,
    stage: @stage,
    zoning: @zoning,
    period: @period,
    period_revision: @period_revision,
    reopenings: @reopenings,
    zones: @zones,
    readings,
    trips: [],
  }
}

// The list of events never disagrees with an event's own screen, however much later it's read.
pub proof fn a_summary_has_the_same_finding(log: FieldLog, now: Moment) {
  claim log.summary().current_finding(now) == log.current_finding(now)

  spec at = log.time(now)
  spec kept = log.summary().readings
  prove every zone in log.zones {
    estimate.in_zone(zone, kept, at) == estimate.in_zone(zone, log.readings, at)
  }

  prove estimate.total(log.zones, kept, at) == estimate.total(log.zones, log.readings, at)
}

// Once the period is over, Field and the report take the peak over all of it, as the list does, and
// the three give it the same finding however long they wait.
pub proof fn a_finished_peak_stays(
  log: FieldLog,
  peak: Peak,
  now: Moment,
  later: Moment,
  heard: Moment?,
) {
  require log.is_period_over(now) and now <= later
  claim log.period_so_far(later) == log.peak_period() and log.summary().is_period_over(later)
  claim log.peak_finding(peak, later, heard) == log.peak_finding(peak, now, heard)
  claim log.summary().peak_finding(peak, later, heard) == log.peak_finding(peak, now, heard)
}
