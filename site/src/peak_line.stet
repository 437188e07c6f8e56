// The period, its peak and the verdict on that, in one line.
import ../../share/field_log { FieldLog, LogTime }
import ../../share/period { Period }
import ./peak_so_far { no_peak_reason, peak_so_far }
import ./range_bar { headline, reason }
import ./times { period_text }

pub view PeakLine(log: FieldLog, period: Period, time: LogTime) {
  live so_far = peak_so_far(log, time.now)

  <p class="peak-line">
    "Peak from {period_text(log.peak_period() else period)}: "
    if @so_far.peak is some(found) {
      finding = log.peak_finding(found, time)
      <strong>
        "{found.range.range_text()}{if @so_far.is_running { " so far" } else { "" }}. {headline(finding)}"
      </strong>
      " {reason(finding)}"
    } else {
      {no_peak_reason(log)}
    }
  </p>
}
