// What a log says of its claim: on the live bar, for one time in the report, and at the peak.
part of field_log

// What a range says of the claim. If there are several reasons to say nothing, the first wins.
pub fn FieldLog.judge(
  self,
  range: Headcount,
  is_period_unfinished: Bool = false,
  may_lack_readings: Bool = false,
) -> Outcome {
  if @zoning.is_paused { return :withheld(:paused) }
  if @stage is :setting_up or @zones.is_empty() { return :withheld(:setting_up) }
  if is_period_unfinished { return :withheld(:period_not_over) }
  if may_lack_readings { return :withheld(:waiting_for_server) }
  :judged(range.judge(@details.claimed))
}

pub fn FieldLog.finding(self, at: Moment) -> Finding {
  claim result.range == estimate.total(@zones, @readings, at) and result.claimed == @details.claimed
  claim (result.verdict() is none)
    == (@stage is :setting_up or @zones.is_empty() or @zoning.is_paused)
  claim if result.verdict() is some(verdict) {
    (verdict is :plausible) == (result.range.low <= @details.claimed <= result.range.high)
      and (verdict is :too_high) == (@details.claimed > result.range.high)
  }

  claim result.outcome is not :withheld(:period_not_over | :waiting_for_server)
  claim result.capacity == @zones.sum(zone => 5 * zone.details.area)

  range = estimate.total(@zones, @readings, at)
  capacity = estimate.total(@zones, [], at).high
  Finding { range, capacity, claimed: @details.claimed, outcome: @judge(range) }
}

// What the bar shows.
pub fn FieldLog.current_finding(self, now: Moment) -> Finding {
  claim if @stage is :closed(stopped) {
    result == @finding(stopped)
  } else {
    result == @finding(now)
  }

  @finding(@time(now))
}

// What the report says of one time.
pub fn FieldLog.reported_finding(self, at: Moment, heard: Moment?) -> Finding {
  claim result.range == @finding(at).range and result.claimed == @details.claimed
  claim if @is_closed()
      or (heard is some(last) and at - last <= 1m)
      or @finding(at).verdict() is none {
    result == @finding(at)
  } else {
    result.outcome is :withheld(:waiting_for_server)
  }

  found = @finding(at)
  outcome = @judge(found.range, may_lack_readings: not @is_current_for(at, heard))
  Finding { ..found, outcome }
}

// What the peak's bar shows.
pub fn FieldLog.peak_finding(self, peak: Peak, time: LogTime) -> Finding {
  claim result.range == peak.range and result.claimed == @details.claimed
  claim (result.verdict() is none)
    == (@stage is :setting_up
      or @zones.is_empty()
      or @zoning.is_paused
      or not @is_period_over(time.now)
      or not @has_whole_period(time.heard))
  claim if result.verdict() is some(given) {
    (given is :plausible) == (peak.range.low <= @details.claimed <= peak.range.high)
      and (given is :too_high) == (@details.claimed > peak.range.high)
  }

  outcome = @judge(
    peak.range,
    is_period_unfinished: not @is_period_over(time.now),
    may_lack_readings: not @has_whole_period(time.heard),
  )
  capacity = estimate.total(@zones, [], time.now).high
  Finding { range: peak.range, capacity, claimed: @details.claimed, outcome }
}

// The list of events never disagrees with an event's own screen, however much later it's read.
pub proof fn a_summary_has_the_same_finding(log: FieldLog, now: Moment) {
  claim log.summary().current_finding(now) == log.current_finding(now)

  spec at = log.time(now)
  spec kept = log.summary().readings
  prove every zone in log.zones {
    estimate.in_zone(zone, kept, at) == estimate.in_zone(zone, log.readings, at)
  }

  prove estimate.total(log.zones, kept, at) == estimate.total(log.zones, log.readings, at)
}

// Once the period is over, Field and the report take the peak over all of it, as the list does, and
// the three give it the same finding however long they wait.
pub proof fn a_finished_peak_stays(log: FieldLog, peak: Peak, time: LogTime, later: LogTime) {
  require log.is_period_over(time.now) and time.now <= later.now and later.heard == time.heard
  claim log.period_so_far(later.now) == log.peak_period()
    and log.summary().is_period_over(later.now)
  claim log.peak_finding(peak, later) == log.peak_finding(peak, time)
  claim log.summary().peak_finding(peak, later) == log.peak_finding(peak, time)
}
