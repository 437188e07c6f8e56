// When the page last heard from the server about a log. Hearing the time isn't enough, since that
// comes by another query, and may get through when the log doesn't.
import ../../share/field_log { FieldLog }
import ../../share/stamp { Stamp }

// The last time that the server gave for each event and revision. A stamp can get ahead of its log
// just as the signal goes, and this keeps that from taking a verdict away.
var stamped = Map<(Text, Int), Moment>()

pub helper server_stamps(latest: Stamp) {
  task remember {
    restart on latest

    for id, revision in latest.revisions {
      @stamped[(id, revision)] = max(latest.at, @stamped.get((id, revision)) else latest.at)
    }
  }

  // The latest time at which the server is known to have had nothing that this log lacks.
  pub fn last_heard(log: FieldLog) -> Moment? {
    var times = @stamped.filter((key, _) => key.0 == log.id and key.1 <= log.revision).values()

    // The task hasn't run when a screen is first drawn.
    if latest.revisions.get(log.id) is some(revision) and revision <= log.revision {
      times.push(latest.at)
    }

    times.max()
  }
}

// For when the server's clock has been put back, so that its old stamps don't vouch for the future.
pub fn forget_stamps_after(now: Moment) { @stamped.retain((_, at) => at <= now) }
