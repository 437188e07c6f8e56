// The events whose attendance the team is checking.
import server/backend { Tx, User }
import ../share/event { EventDetails }
import ./state { Editor, State, Teammate }

pub data Summary { key id: Text, details: EventDetails }

export query list(user: User, db: State) -> List<Summary> {
  db.all_events(Teammate(user)).map(((id, saved)) => Summary { id, details: saved.details })
}

export mutation add(user: User, edit db: State, edit tx: Tx, details: EventDetails) -> Text {
  id = tx.new_id()
  db.add_event(Editor(user), id, details)
  id
}
