// What makes a verdict safe to publish. Nothing calls these functions. `stet prove` shows that
// their claims are true, whatever has been saved.
import calls { Seen }
import server/backend { Tx, User }
import ../share/period { Period }
import ./events
import ./privacy { Arguments, Route }
import ./state { State }

// What any call by anyone does to the event `id`. One that's refused saves nothing.
pub fn any_call(route: Route, user: User, edit db: State, edit tx: Tx, sent: Arguments, id: Text) {
  // A closed log keeps all that its range and verdict come from, and only an editor reopens it.
  claim if succeeds and (old db).saved_event(id) is some(was) and was.stage is :closed(_) {
    has_same_areas(old db, db, id)
      and has_same_readings(old db, db, id)
      and (db.saved_event(id) == was or (route is :events_open and user.role >= 5))
  }

  // Only a change to an open log's zones begins a pause. Only an editor who has seen the last such
  // change ends it.
  claim if succeeds and (old db).saved_event(id) is some(was) {
    db.saved_event(id) is some(now)
      and if was.stage is :open and not has_same_areas(old db, db, id) {
        now.zoning.is_paused and now.zoning.revision > was.zoning.revision
      } else if route is :events_confirm_zones and sent.event_id == id {
        user.role >= 5
          and sent.seen_revision.value == was.zoning.revision
          and now.zoning.revision == was.zoning.revision
          and not now.zoning.is_paused
      } else {
        now.zoning == was.zoning
      }
  }

  // Neither touches a reading.
  claim if succeeds and (old db).saved_event(id) is some(was) {
    db.saved_event(id)?.zoning == was.zoning or has_same_readings(old db, db, id)
  }

  // Only an editor who has seen the last change to the period changes it, to just what she sent.
  claim if succeeds and (old db).saved_event(id) is some(was) {
    db.saved_event(id) is some(now)
      and if route is :events_set_period and sent.event_id == id {
        user.role >= 5
          and sent.seen_revision.value == was.period_revision
          and now.period == sent.period
          and now.period_revision
            == was.period_revision + (if now.period == was.period { 0 } else { 1 })
      } else {
        now.period == was.period and now.period_revision == was.period_revision
      }
  }

  // Each reopening is counted, and only an editor who has seen the last one closes the log.
  claim if succeeds and (old db).saved_event(id) is some(was) {
    db.saved_event(id) is some(now)
      and now.reopenings
        == was.reopenings + (if was.stage is :closed(_) and now.stage is :open { 1 } else { 0 })
      and if was.stage is :open and now.stage is not :open {
        route is :events_close and user.role >= 5 and sent.seen_revision.value == was.reopenings
      }
  }

  // A new event isn't paused and has no period, even if it's a practice one.
  claim if succeeds and (old db).saved_event(id) is none {
    db.saved_event(id)?.zoning.is_paused != true and db.saved_event(id)?.period is none
  }

  privacy.call(route, user, edit db, edit tx, sent)
}

// No zone was added, removed or resized.
spec fn has_same_areas(before: State, after: State, id: Text) -> Bool {
  every zone_id: Text {
    before.saved_area((id, zone_id)) == after.saved_area((id, zone_id))
  }
}

spec fn has_same_readings(before: State, after: State, id: Text) -> Bool {
  every key: Text {
    before.saved_reading((id, key)) == after.saved_reading((id, key))
  }
}

// An editor whose screen is up to date is refused just if there are no zones. Otherwise the whole
// team has a verdict again.
pub fn confirming_brings_back_the_verdict(
  edit db: State,
  editor: User,
  colleague: User,
  id: Text,
  now: Moment,
) -> Bool fails nothing {
  require editor.role >= 5 and colleague.role >= 1
  claim result

  shown = events.one(editor, db, id) catch _ { return true }
  if shown.stage is not :open { return true }
  events.confirm_zones(editor, edit db, id, Seen.of(shown.zoning.revision)) catch _ {
    return shown.zones.is_empty()
  }

  log = events.one(colleague, db, id) catch _ { return false }
  log.current_finding(now).verdict() is not none
}

// An editor whose screen is up to date can set any period, unless the log is closed. The whole team
// is then sent it, and it doesn't pause the verdict.
pub fn any_period_can_be_set(
  edit db: State,
  editor: User,
  colleague: User,
  id: Text,
  period: Period?,
) -> Bool fails nothing {
  require editor.role >= 5 and colleague.role >= 1
  claim result

  shown = events.one(editor, db, id) catch _ { return true }
  events.set_period(editor, edit db, id, Seen.of(shown.period_revision), period) catch _ {
    return shown.is_closed()
  }

  log = events.one(colleague, db, id) catch _ { return false }
  not shown.is_closed() and log.period == period and log.zoning == shown.zoning
}

// An editor whose screen is up to date can close any open log that isn't paused.
pub fn an_open_log_can_be_closed(edit db: State, edit tx: Tx, editor: User, id: Text) -> Bool
    fails nothing {
  require editor.role >= 5
  claim result

  shown = events.one(editor, db, id) catch _ { return true }
  if shown.stage is not :open or shown.zoning.is_paused { return true }
  events.close(editor, edit db, edit tx, id, Seen.of(shown.reopenings)) catch _ { return false }
  log = events.one(editor, db, id) catch _ { return false }
  log.is_closed()
}
