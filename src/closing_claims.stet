// Closing a log and reopening it. Nothing calls these functions. `stet prove` shows that their
// claims are true, whatever has been saved.
import calls { Seen }
import server/backend { Tx, User }
import ./event_calls { Arguments, Route, call, has_same_areas, has_same_readings }
import ./events
import ./state { State }

// What any call by anyone does to the event `id`. One that's refused saves nothing.
pub fn any_call(route: Route, user: User, edit db: State, edit tx: Tx, sent: Arguments, id: Text) {
  // A closed log keeps all that its range and verdict come from, and only an editor reopens it.
  claim if succeeds and (old db).saved_event(id) is some(was) and was.stage is :closed(_) {
    has_same_areas(old db, db, id)
      and has_same_readings(old db, db, id)
      and (db.saved_event(id) == was or (route is :events_open and user.role >= 5))
  }

  // Each reopening is counted, and only an editor who has seen the last one closes the log.
  claim if succeeds and (old db).saved_event(id) is some(was) {
    db.saved_event(id) is some(now)
      and now.reopenings
        == was.reopenings + (if was.stage is :closed(_) and now.stage is :open { 1 } else { 0 })
      and if was.stage is :open and now.stage is not :open {
        route is :events_close and user.role >= 5 and sent.seen_reopenings.value == was.reopenings
      }
  }

  call(route, user, edit db, edit tx, sent)
}

// An editor whose screen is up to date can close any open log that isn't paused.
pub fn an_open_log_can_be_closed(edit db: State, edit tx: Tx, editor: User, id: Text) -> Bool
    fails nothing {
  require editor.role >= 5
  claim result

  shown = events.one(editor, db, id) catch _ { return true }
  if shown.stage is not :open or shown.zoning.is_paused { return true }
  events.close(editor, edit db, edit tx, id, Seen.of(shown.reopenings)) catch _ { return false }
  log = events.one(editor, db, id) catch _ { return false }
  log.is_closed()
}

// A closed log takes no other change from an editor, so refusing this would lock it for good.
pub fn a_closed_log_can_be_reopened(edit db: State, editor: User, id: Text) -> Bool fails nothing {
  require editor.role >= 5
  claim result

  before = events.one(editor, db, id) catch _ { return true }
  if not before.is_closed() { return true }
  events.open(editor, edit db, id, Seen.of(before.stage)) catch _ { return false }
  log = events.one(editor, db, id) catch _ { return false }
  log.stage is :open
}
