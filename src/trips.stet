// A checker tells the team where they're heading.
import server/backend { Now, User }
import ./state { State, Teammate, Trip }

export mutation start(user: User, edit db: State, now: Now, event_id: Text, zone_id: Text) {
  db.start_trip(Teammate(user), event_id, Trip { zone_id, started_at: now })
}

export mutation cancel(user: User, edit db: State, event_id: Text) {
  db.end_trip(Teammate(user), event_id)
}
