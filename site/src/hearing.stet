// When the page last heard from the server about a log. Hearing the time isn't enough, since that
// comes by another query, and may get through when the log doesn't.
import ../../share/field_log { FieldLog }
import ../../share/stamp { Stamp }

// The last time that the server gave for each event and revision. A stamp can get ahead of its log
// just as the signal goes, and this keeps that from taking a verdict away.
var stamped = Map<(Text, Int), Moment>()

pub helper server_stamps(latest: Stamp) {
  task remember {
    restart on latest

    add_to(edit @stamped, latest)
  }

  // The latest time at which the server is known to have had nothing that this log lacks.
  pub fn last_heard(log: FieldLog) -> Moment? {
    var known = @stamped.filter((key, _) => key.0 == log.id)
    add_to(edit known, latest)
    known.filter((key, _) => key.0 == log.id and key.1 <= log.revision).values().max()
  }
}

fn add_to(edit times: Map<(Text, Int), Moment>, stamp: Stamp) {
  for id, revision in stamp.revisions {
    times[(id, revision)] = max(stamp.at, times.get((id, revision)) else stamp.at)
  }
}

// For when the server's clock has been put back, so that its old stamps don't vouch for the future.
pub fn forget_stamps_after(now: Moment) { @stamped.retain((_, at) => at <= now) }
