// A checker records what they see in a zone, and can take it back.
import calls
import server/backend { Tx, User }
import ../share/density { Density }
import ../share/zone { Remark }
import ./state { State, Teammate }

// A page tries for 30 seconds, and the rest allows for its clock being behind.
const longest_delay = 1m

// `tapped_at` is the server's time at the checker's tap, as well as their page knew it. A swamped
// network can deliver a request long after that, when the page has no signal to cancel it.
export mutation record(
  user: User,
  edit db: State,
  edit tx: Tx,
  event_id: Text,
  zone_id: Text,
  density: Density,
  note: Remark = "",
  tapped_at: Moment? = none,
) -> Text {
  (checker, id) = (Teammate(user), tx.new_id())
  if tapped_at is some(tap) and tx.now - tap > longest_delay {
    fail calls.invalid("Your reading took too long to arrive, so it wasn't saved. Look again.")
  }

  reading = state.Reading { zone_id, density, note, checker_id: checker.id, taken_at: tx.now }
  db.add_reading(checker, event_id, id, reading)
  id
}

export mutation withdraw(user: User, edit db: State, edit tx: Tx, event_id: Text, id: Text) {
  db.withdraw_reading(Teammate(user), event_id, id, tx.now)
}
