// The part of the claim's period that a log's peak is taken over.
part of field_log

// The period that the peak is taken over. Closing the log cuts it short, and may leave nothing.
pub fn FieldLog.peak_period(self) -> Period? {
  claim every at: Moment {
    (result is some(kept) and kept.start <= at < kept.end)
      == (@period is some(set)
        and set.start <= at < set.end
        and not (@stage is :closed(stopped) and stopped <= at))
  }

  Period { start, end } = try @period
  cut = if @stage is :closed(closed_at) { min(end, closed_at) } else { end }
  if start < cut { Period { start, end: cut } } else { none }
}

pub fn FieldLog.is_period_over(self, now: Moment) -> Bool {
  claim result == (@peak_period() is some(whole) and (@is_closed() or whole.end <= now))

  @peak_period() is some(whole) and whole.end <= @time(now)
}

// As much of that period as has come, including the present instant.
pub fn FieldLog.period_so_far(self, now: Moment) -> Period? {
  claim if @is_period_over(now) { result == @peak_period() }
  claim every at: Moment {
    (result is some(part) and part.start <= at < part.end)
      == (@peak_period() is some(whole) and whole.start <= at < whole.end and at <= @time(now))
  }

  whole = try @peak_period()
  if @is_period_over(now) { return whole }
  if whole.has(now) { Period { start: whole.start, end: now + 1us } } else { none }
}

pub fn FieldLog.peak_in(self, period: Period?) -> Peak? { Peak(@zones, @readings, try period) }
