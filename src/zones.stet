// An editor divides an event's place into zones.
import calls { Edit, Seen }
import server/backend { Tx, User }
import ../share/plot { Plot }
import ../share/zone { ZoneDetails }
import ./state { Editor, State }

export mutation add(
  user: User,
  edit db: State,
  edit tx: Tx,
  event_id: Text,
  details: ZoneDetails,
) -> Text {
  (editor, id) = (Editor(user), tx.new_id())
  db.put_zone(editor, event_id, id, state.Zone { details })
  id
}

export mutation update(
  user: User,
  edit db: State,
  event_id: Text,
  id: Text,
  change: Edit<ZoneDetails>,
) -> ZoneDetails {
  editor = Editor(user)
  var saved = db.zone(editor.teammate, event_id, id)
  saved.details = change.over(saved.details)
  db.put_zone(editor, event_id, id, saved)
  saved.details
}

export mutation remove(
  user: User,
  edit db: State,
  event_id: Text,
  id: Text,
  seen: Seen<ZoneDetails>,
) {
  editor = Editor(user)
  seen.check_unchanged(db.zone(editor.teammate, event_id, id).details)
  db.remove_zone(editor, event_id, id)
}

// Draws a zone on the sketch, or rubs it out if `plot` is none.
export mutation place(user: User, edit db: State, event_id: Text, id: Text, plot: Plot?) {
  editor = Editor(user)
  saved = db.zone(editor.teammate, event_id, id)
  db.put_zone(editor, event_id, id, state.Zone { ..saved, plot })
}
