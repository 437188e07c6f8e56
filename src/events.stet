// The events whose attendance the team is checking.
import calls { Edit, Seen }
import server/backend { Now, Tx, User }
import ../share/event { EventDetails, Stage }
import ../share/field_log { FieldLog }
import ../share/overtaken { overtaken }
import ../share/peak { Peak }
import ../share/period { Period }
import ../share/reading { Reading }
import ../share/stamp { Stamp }
import ../share/trip { Trip }
import ../share/zone { Zone }
import ./account
import ./state { Editor, State, Teammate }

// A summary has too few readings to work out a peak. So `peaks` has, for each, what that will be at
// the period's end if nothing more is saved. `next` is what to pass as `before` for the following
// page, if there is one.
pub data EventPage { summaries: List<FieldLog>, peaks: List<Peak?>, next: Text? }

const page_size = 10

// This sends readings and not findings, so that the page can age them when it has no signal.
export query list(user: User, db: State, before: Text? = none) -> EventPage {
  claim if succeeds {
    every sent in result.summaries { sent == field_log_of(db, Teammate(user), sent.id).summary() }
  }

  claim if succeeds {
    result.peaks.size == result.summaries.size and every i in 0..result.peaks.size {
      result.peaks[i] == whole_peak(field_log_of(db, Teammate(user), result.summaries[i].id))
    }
  }

  viewer = Teammate(user)
  page = db.event_ids(viewer, before else "", page_size)
  listed = page.items.map(id => listing(db, viewer, id))
  EventPage { summaries: listed.map(it => it.0), peaks: listed.map(it => it.1), next: page.next }
}

fn listing(db: State, viewer: Teammate, id: Str) -> (FieldLog, Peak?) {
  claim if succeeds { is_listing(db, viewer, result.0, result.1) }

  log = field_log_of(db, viewer, id)
  (log.summary(), whole_peak(log))
}

spec fn is_listing(db: State, viewer: Teammate, summary: FieldLog, peak: Peak?) -> Bool {
  field_log_of(db, viewer, summary.id) returns log
    and summary == log.summary()
    and peak == whole_peak(log)
}

fn whole_peak(log: FieldLog) -> Peak? { log.peak_in(log.peak_period()) }

// A screen that gives no verdict sets its clock by this, and any screen asks it to check a clock
// that seems to be ahead. It's a query of its own, so that a log is only sent when it has changed.
export query time(user: User, now: Now) -> Moment {
  _ = Teammate(user)
  now
}

// A screen that gives verdicts sets its clock by one of these. They also tell it that its copy of a
// log is still current, without sending that again.
export query stamp(user: User, db: State, now: Now, id: Text) -> Stamp {
  claim if succeeds {
    result.at == now and result.log_revisions.get(id) == db.log_revision(Teammate(user), id)
  }

  stamp_of(db, Teammate(user), now, [id])
}

export query page_stamp(user: User, db: State, now: Now, before: Text? = none) -> Stamp {
  viewer = Teammate(user)
  stamp_of(db, viewer, now, db.event_ids(viewer, before else "", page_size).items)
}

fn stamp_of(db: State, viewer: Teammate, now: Moment, ids: [Text]) -> Stamp {
  Stamp { at: now, log_revisions: Map.of(ids, id => (id, db.log_revision(viewer, id))) }
}

export query one(user: User, db: State, id: Text) -> FieldLog {
  claim succeeds == (user.role >= 1 and db.saved_event(id) is not none)
  claim if succeeds { result == field_log_of(db, Teammate(user), id) }

  field_log_of(db, Teammate(user), id)
}

fn field_log_of(db: State, viewer: Teammate, id: Str) -> FieldLog {
  // The count is given just what's saved, in its order.
  spec zones = db.zones_of(viewer, id)
  spec readings = db.readings_of(viewer, id)
  claim if succeeds {
    db.saved_event(id) is some(row)
      and result.log_revision == db.log_revision(viewer, id)
      and result.details == row.details
      and result.stage == row.stage
      and result.zoning == row.zoning
      and result.period == row.period
      and result.period_revision == row.period_revision
      and result.reopenings == row.reopenings
  }

  claim if succeeds {
    result.zones.size == zones.size and every i in 0..zones.size {
      result.zones[i].id == zones[i].0 and result.zones[i].details == zones[i].1.details
    }
  }

  claim if succeeds {
    result.readings.size == readings.size and every i in 0..readings.size {
      result.readings[i].id == readings[i].0
        and counts_as(result.readings[i], readings[i].1)
        and is_credited(result.readings[i], readings[i].1, db)
        and result.readings[i].may_withdraw == is_offered(readings[i].1, viewer, result.stage)
    }
  }

  saved = db.event(viewer, id)
  FieldLog {
    id,
    log_revision: db.log_revision(viewer, id),
    details: saved.details,
    stage: saved.stage,
    zoning: saved.zoning,
    period: saved.period,
    period_revision: saved.period_revision,
    reopenings: saved.reopenings,
    zones: db.zones_of(viewer, id)
      .map(((zone_id, row)) => Zone { id: zone_id, details: row.details, plot: row.plot }),
    readings: db.readings_of(viewer, id)
      .map(((key, row)) => shown_reading(db, viewer, saved.stage, key, row)),
    trips: db.trips_of(viewer, id).map(((checker_id, row)) => Trip {
      zone_id: row.zone_id,
      started_at: row.started_at,
      checker: account.name_of(db, checker_id),
      is_mine: checker_id == viewer.id,
    }),
  }
}

spec fn counts_as(shown: Reading, saved: state.Reading) -> Bool {
  shown.zone_id == saved.zone_id
    and shown.density == saved.density
    and shown.taken_at == saved.taken_at
    and shown.withdrawn_at == saved.withdrawn_at
}

spec fn is_credited(shown: Reading, saved: state.Reading, db: State) -> Bool {
  shown.checker == (db.names.get(saved.checker_id) else "") and shown.note == saved.note
}

spec fn is_offered(saved: state.Reading, viewer: Teammate, stage: Stage) -> Bool {
  saved.checker_id == viewer.id and saved.withdrawn_at is none and stage is not :closed(_)
}

fn shown_reading(
  db: State,
  viewer: Teammate,
  stage: Stage,
  id: Str,
  saved: state.Reading,
) -> Reading {
  Reading {
    id,
    zone_id: saved.zone_id,
    density: saved.density,
    taken_at: saved.taken_at,
    checker: account.name_of(db, saved.checker_id),
    note: saved.note,
    withdrawn_at: saved.withdrawn_at,
    may_withdraw: viewer.owns(saved) and saved.withdrawn_at is none and stage is not :closed(_),
  }
}

export mutation add(user: User, edit db: State, edit tx: Tx, details: EventDetails) -> Text {
  id = tx.new_id()
  db.add_event(Editor(user), id, details)
  id
}

export mutation update(
  user: User,
  edit db: State,
  id: Text,
  change: Edit<EventDetails>,
) -> EventDetails {
  editor = Editor(user)
  details = change.over(db.event(editor.teammate, id).details)
  db.set_details(editor, id, details)
  details
}

// Sets the period that the claim is about, or clears it. `seen` is its revision on her screen.
export mutation set_period(user: User, edit db: State, id: Text, seen: Seen<Int>, period: Period?) {
  editor = Editor(user)
  current = db.event(editor.teammate, id).period_revision
  seen.check_unchanged(current, "A colleague has changed the period. Check it, and try again.")
  db.set_period(editor, id, period)
}

// This also reopens a log, so `seen` keeps a screen that's behind from undoing a colleague's close.
export mutation open(user: User, edit db: State, id: Text, seen: Seen<Stage>) {
  editor = Editor(user)
  stage = db.event(editor.teammate, id).stage
  seen.check_unchanged(stage)
  if stage is :setting_up and db.zones_of(editor.teammate, id).is_empty() {
    fail calls.invalid("Add the zones before you open the log.")
  }

  db.set_stage(editor, id, :open)
}

// An editor says that the zones cover the place. `seen` is their revision on her screen.
export mutation confirm_zones(user: User, edit db: State, id: Text, seen: Seen<Int>) {
  editor = Editor(user)
  current = db.event(editor.teammate, id).zoning.zones_revision
  seen.check_unchanged(current, "The zones have changed. Check them, and confirm again.")
  if db.zones_of(editor.teammate, id).is_empty() {
    fail calls.invalid("Add the zones before you confirm them.")
  }

  db.end_pause(editor, id)
}

// Closing it a second time mustn't move the time of its finding. `seen` is how often it had been
// reopened, on her screen.
export mutation close(user: User, edit db: State, edit tx: Tx, id: Text, seen: Seen<Int>) {
  editor = Editor(user)
  saved = db.event(editor.teammate, id)
  seen.check_unchanged(saved.reopenings, overtaken)
  if saved.stage is not :open { fail calls.invalid("This log isn't open.") }
  if saved.zoning.is_paused and not db.zones_of(editor.teammate, id).is_empty() {
    fail calls.invalid("Confirm the zones first, and then close the log.")
  }

  db.set_stage(editor, id, :closed(tx.now))
}
