// The peak over as much of the period as has come, for Field and the report.
import ../../share/field_log { FieldLog }

pub helper peak_so_far(log: FieldLog, now: Moment) {
  // This stops changing once the period is over, so the peak isn't then worked out at each tick.
  live period = log.period_so_far(now)
  pub live peak = log.peak_in(@period)
  pub live is_running = @period is not none and not log.is_period_over(now)
}

pub fn no_peak_reason(log: FieldLog) -> Text {
  if log.is_closed() {
    "The log was closed before the period began."
  } else {
    "The period hasn't begun."
  }
}
