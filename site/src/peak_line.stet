// The period, its peak and the verdict on that, in one line.
import ../../share/field_log { FieldLog, LogTime }
import ../../share/period { Period }
import ./range_bar { headline, reason }
import ./times { period_text }

pub view PeakLine(log: FieldLog, period: Period, time: LogTime) {
  // This stops changing once the period is over, so the peak isn't then worked out at each tick.
  live so_far = log.period_so_far(time.now)
  live peak = log.peak_in(@so_far)

  <p class="peak-line">
    "Peak from {period_text(log.peak_period() else period)}: "
    if @peak is some(found) {
      finding = log.peak_finding(found, time)
      <strong>
        "{found.range.range_text()}{if log.is_period_over(time.now) { "" } else { " so far" }}. {headline(finding)}"
      </strong>
      " {reason(finding)}"
    } else {
      {no_peak_reason(log)}
    }
  </p>
}

pub fn no_peak_reason(log: FieldLog) -> Text {
  if log.is_closed() {
    "The log was closed before the period began."
  } else {
    "The period hasn't begun."
  }
}
