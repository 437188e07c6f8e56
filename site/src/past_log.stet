// The log as it stood at an earlier time, for a finding or its workings. Those have to agree with
// the figure that they explain, and the chart and the peak differ about the present instant. There
// the chart counts every reading, as the bar does, and the peak leaves out any last ones that a
// wrong clock dated later.
import ../../share/field_log { FieldLog }
import ../../share/reading { Reading, taken_by }
import ./history { readings_until }

pub fn log_behind_chart(log: FieldLog, at: Moment, now: Moment) -> FieldLog {
  with_only(log, readings_until(log.readings, at, now))
}

pub fn log_behind_peak(log: FieldLog, at: Moment) -> FieldLog {
  with_only(log, taken_by(log.readings, at))
}

// The summary saves searching a long log again for each figure.
fn with_only(log: FieldLog, readings: [Reading]) -> FieldLog {
  FieldLog { ..log, readings }.summary()
}
