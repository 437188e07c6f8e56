// Whether a page's copy of a log is recent enough to judge by. A closed one always is, since it has
// all that was taken before it closed.
part of field_log

// What a page knows of the server's time, for its copy of one log. `now` is by that log's clock.
// `heard` is the last time at which the server is known to have had nothing that the copy lacks.
pub data LogTime { now: Moment, heard: Moment? }

// A reading is dated before it's written to the disk, and the server only shows it afterward.
const time_to_save = 1s

pub fn FieldLog.has_whole_period(self, heard: Moment?) -> Bool {
  claim result
    == (@peak_period() is some(whole)
      and (@is_closed() or (heard is some(at) and whole.end <= at - 1s)))

  whole = @peak_period() else return false
  @is_closed() or (heard is some(at) and whole.end <= at - time_to_save)
}

pub fn FieldLog.is_current_for(self, at: Moment, heard: Moment?) -> Bool {
  @is_closed() or (heard is some(last) and at - last <= 1m)
}
