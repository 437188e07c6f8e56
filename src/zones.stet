// An editor divides an event's place into zones.
import calls { Edit, Seen }
import unicode
import server/backend { Tx, User }
import ../share/plot { Plot }
import ../share/zone { ZoneDetails }
import ./state { Editor, State }

export mutation add(
  user: User,
  edit db: State,
  edit tx: Tx,
  event_id: Text,
  details: ZoneDetails,
) -> Text {
  (editor, id) = (Editor(user), tx.new_id())
  check_name_is_free(db.zones_of(editor.teammate, event_id), id, details.name)
  db.put_zone(editor, event_id, id, state.Zone { details })
  id
}

export mutation update(
  user: User,
  edit db: State,
  event_id: Text,
  id: Text,
  change: Edit<ZoneDetails>,
) -> ZoneDetails {
  editor = Editor(user)
  var saved = db.zone(editor.teammate, event_id, id)
  saved.details = change.over(saved.details)
  check_name_is_free(db.zones_of(editor.teammate, event_id), id, saved.details.name)
  db.put_zone(editor, event_id, id, saved)
  saved.details
}

export mutation remove(
  user: User,
  edit db: State,
  event_id: Text,
  id: Text,
  seen: Seen<ZoneDetails>,
) {
  editor = Editor(user)
  seen.check_unchanged(db.zone(editor.teammate, event_id, id).details)
  db.remove_zone(editor, event_id, id)
}

// Draws a zone on the sketch, or rubs it out if `plot` is none.
export mutation place(user: User, edit db: State, event_id: Text, id: Text, plot: Plot?) {
  editor = Editor(user)
  saved = db.zone(editor.teammate, event_id, id)
  for (other_id, other) in db.zones_of(editor.teammate, event_id) {
    if other_id != id and plot is some(wanted) and other.plot?.overlaps(wanted) == true {
      fail calls.invalid("That would cover part of {other.details.name}.")
    }
  }

  db.put_zone(editor, event_id, id, state.Zone { ..saved, plot })
}

// A zone that was entered twice would have its people counted twice.
fn check_name_is_free(zones: [(Text, state.Zone)], own_id: Str, name: Str) {
  for (id, other) in zones {
    if id != own_id and unicode.name_key(other.details.name) == unicode.name_key(name) {
      fail calls.invalid("There's already a zone with that name.", field: "name")
    }
  }
}
