// When a verdict is paused, and who sets the period that it's about. Nothing calls these functions.
// `stet prove` shows that their claims are true, whatever has been saved.
import calls { Seen }
import server/backend { Tx, User }
import ../share/period { Period }
import ./event_calls { Arguments, Route, call, has_same_areas, has_same_readings }
import ./events
import ./state { State }

// What any call by anyone does to the event `id`. One that's refused saves nothing.
pub fn any_call(route: Route, user: User, edit db: State, edit tx: Tx, sent: Arguments, id: Text) {
  // Only a change to an open log's zones begins a pause. Only an editor who has seen the last such
  // change ends it.
  claim if succeeds and (old db).saved_event(id) is some(was) {
    db.saved_event(id) is some(now)
      and if was.stage is :open and not has_same_areas(old db, db, id) {
        now.zoning.is_paused and now.zoning.zones_revision > was.zoning.zones_revision
      } else if route is :events_confirm_zones and sent.event_id == id {
        user.role >= 5
          and sent.seen_zones_revision.value == was.zoning.zones_revision
          and now.zoning.zones_revision == was.zoning.zones_revision
          and not now.zoning.is_paused
      } else {
        now.zoning == was.zoning
      }
  }

  // Neither touches a reading.
  claim if succeeds and (old db).saved_event(id) is some(was) {
    db.saved_event(id)?.zoning == was.zoning or has_same_readings(old db, db, id)
  }

  // Only an editor who has seen the last change to the period changes it, to just what she sent.
  claim if succeeds and (old db).saved_event(id) is some(was) {
    db.saved_event(id) is some(now)
      and if route is :events_set_period and sent.event_id == id {
        user.role >= 5
          and sent.seen_period_revision.value == was.period_revision
          and now.period == sent.period
          and now.period_revision
            == was.period_revision + (if now.period == was.period { 0 } else { 1 })
      } else {
        now.period == was.period and now.period_revision == was.period_revision
      }
  }

  // A new event isn't paused and has no period, even if it's a practice one.
  claim if succeeds and (old db).saved_event(id) is none {
    db.saved_event(id)?.zoning.is_paused != true and db.saved_event(id)?.period is none
  }

  call(route, user, edit db, edit tx, sent)
}

// An editor whose screen is up to date is refused just if there are no zones. Otherwise the whole
// team has a verdict again.
pub fn confirming_brings_back_the_verdict(
  edit db: State,
  editor: User,
  colleague: User,
  id: Text,
  now: Moment,
) -> Bool fails nothing {
  require editor.role >= 5 and colleague.role >= 1
  claim result

  shown = events.one(editor, db, id) catch _ { return true }
  if shown.stage is not :open { return true }
  events.confirm_zones(editor, edit db, id, Seen.of(shown.zoning.zones_revision)) catch _ {
    return shown.zones.is_empty()
  }

  log = events.one(colleague, db, id) catch _ { return false }
  log.current_finding(now).verdict() is not none
}

// An editor whose screen is up to date can set any period, unless the log is closed. The whole team
// is then sent it, and it doesn't pause the verdict.
pub fn any_period_can_be_set(
  edit db: State,
  editor: User,
  colleague: User,
  id: Text,
  period: Period?,
) -> Bool fails nothing {
  require editor.role >= 5 and colleague.role >= 1
  claim result

  shown = events.one(editor, db, id) catch _ { return true }
  events.set_period(editor, edit db, id, Seen.of(shown.period_revision), period) catch _ {
    return shown.is_closed()
  }

  log = events.one(colleague, db, id) catch _ { return false }
  not shown.is_closed() and log.period == period and log.zoning == shown.zoning
}
