// When each end of the peak was first reached, and the workings at that instant.
import locale
import ../../share/field_log { FieldLog }
import ../../share/headcount { End }
import ../../share/peak { Peak }
import ./past_log { log_behind_peak }
import ./times { time_within }
import ./workings { Workings }

pub view PeakEnds(log: FieldLog, peak: Peak) {
  // This is an end and not a time, so the workings still add up to it if the peak moves.
  var shown: End? = none

  <ul class="list ends-reached">
    for end in End.all {
      <li>
        <div>
          "The {end.name} end, {peak.range.at(end).with_commas()}, is from {time_within(peak.period, peak.time_of(end))}."
        </div>
        <button
          aria-label="Workings for the {end.name} end"
          aria-pressed={@shown == end}
          on.click={@shown = if @shown == end { none } else { end }}
        >
          "Workings"
        </button>
      </li>
    }
  </ul>
  if @shown is some(end) {
    <WorkingsAt log={log} end={end} at={peak.time_of(end)}/>
  }
}

view WorkingsAt(log: FieldLog, end: End, at: Moment) {
  live then = log_behind_peak(log, at)

  <h3>"The {end.name} end's workings, at {locale.moment_time(at, style: :medium)}"</h3>
  <Workings log={@then} at={at} label="The peak's workings"/>
}
