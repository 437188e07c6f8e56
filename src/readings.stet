// A checker records what they see in a zone, and can take it back.
import server/backend { Tx, User }
import ../share/density { Density }
import ../share/zone { Remark }
import ./state { State, Teammate }

// `tapped_at` is the server's time at the checker's tap, as well as their page knew it.
export mutation record(
  user: User,
  edit db: State,
  edit tx: Tx,
  event_id: Text,
  zone_id: Text,
  density: Density,
  note: Remark = "",
  tapped_at: Moment? = none,
) -> Text {
  (checker, id) = (Teammate(user), tx.new_id())
  reading = state.Reading { zone_id, density, note, checker_id: checker.id, taken_at: tx.now }
  db.add_reading(checker, event_id, id, reading)
  id
}

export mutation withdraw(user: User, edit db: State, edit tx: Tx, event_id: Text, id: Text) {
  db.withdraw_reading(Teammate(user), event_id, id, tx.now)
}
