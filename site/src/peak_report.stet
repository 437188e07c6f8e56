// The top of the report: the peak's bar, its finding and where its ends come from.
import ../../share/field_log { FieldLog, LogTime }
import ../../share/period { Period }
import ./peak_ends { PeakEnds }
import ./peak_so_far { no_peak_reason, peak_so_far }
import ./quote { Quote }
import ./range_bar { RangeBar }
import ./statement { peak_statement }
import ./times { period_text }

pub view PeakReport(log: FieldLog, period: Period, time: LogTime) {
  live so_far = peak_so_far(log, time.now)

  <div class="peak stack">
    <hgroup>
      <h2>
        if @so_far.is_running { "The peak so far" } else { "The peak" }
      </h2>
      <p>"From {period_text(log.peak_period() else period)}"</p>
    </hgroup>
    if @so_far.peak is some(found) {
      <RangeBar finding={log.peak_finding(found, time)}/>
      if peak_statement(log, found, time) is some(quoted) {
        <Quote statement={quoted} button="Copy the peak's finding"/>
      }
      <PeakEnds log={log} peak={found}/>
    } else {
      <p>{no_peak_reason(log)}</p>
    }
  </div>
}
