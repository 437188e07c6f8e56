// When the page last heard that its copy of a log was current. Knowing the time isn't enough, since
// that comes by another query, and may get through when the log doesn't.
import ../../share/field_log { FieldLog, LogTime }
import ../../share/stamp { Stamp }
import ./clock { server_clock }

// The last time that the server gave for each event and revision. A stamp can get ahead of its log
// just as the signal goes, and this keeps that from taking a verdict away.
var stamped = Map<(Text, Int), Moment>()

// For a screen that gives verdicts. One that only needs the time uses `server_clock` by itself.
pub helper server_time(latest: Stamp) {
  live clock = server_clock(latest.at)

  task remember {
    restart on latest

    for id, revision in latest.log_revisions {
      @stamped[(id, revision)] = max(latest.at, @stamped.get((id, revision)) else latest.at)
    }
  }

  pub fn for_log(log: FieldLog) -> LogTime {
    LogTime { now: log.time(@clock.now), heard: last_heard(log, latest) }
  }
}

fn last_heard(log: FieldLog, latest: Stamp) -> Moment? {
  // `remember` hasn't run when a screen is first drawn.
  is_current = latest.log_revisions.get(log.id) is some(revision) and revision <= log.log_revision
  var heard = if is_current { some(latest.at) } else { none }
  for key, at in @stamped {
    if key.0 == log.id and key.1 <= log.log_revision { heard = max(at, heard else at) }
  }

  heard
}

// For when the server's clock has been put back, so that its old stamps don't vouch for the future.
pub fn forget_stamps_after(now: Moment) { @stamped.retain((_, at) => at <= now) }
