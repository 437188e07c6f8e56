// Ties the count's rules to the routes, from a checker's call to the log that a colleague is sent.
// Nothing calls these functions. `stet prove` shows that each is true, whatever has been saved.
import server/backend { Tx, User }
import ../share/density { Density }
import ../share/reading { known_density, latest }
import ../share/zone { Remark }
import ./events
import ./readings
import ./state { State }

// A reading of a zone in an open log is accepted just if it comes within a minute of its tap, and
// the zone then counts by it. That holds whatever times the earlier readings have, as after the
// server's clock is put back.
pub fn a_new_reading_counts(
  edit db: State,
  edit tx: Tx,
  checker: User,
  colleague: User,
  event_id: Text,
  zone_id: Text,
  density: Density,
  note: Remark,
  tapped_at: Moment?,
) -> Bool fails nothing {
  require checker.role >= 1 and colleague.role >= 1
  claim result

  before = events.one(checker, db, event_id) catch _ { return true }
  is_late = tapped_at is some(tap) and tx.now.micros() - tap.micros() > 60_000_000
  id = readings.record(
    checker,
    edit db,
    edit tx,
    event_id,
    zone_id,
    density,
    note,
    tapped_at,
  ) catch _ {
    return is_late or before.stage is not :open or before.zones.all(zone => zone.id != zone_id)
  }

  log = events.one(colleague, db, event_id) catch _ { return false }
  not is_late
    and log.readings.last()?.id == id
    and known_density(log.readings, zone_id, tx.now) == density
}

// A withdrawal that the page offers is accepted, and none is in a closed log.
pub fn a_withdrawn_reading_stays_but_never_counts(
  edit db: State,
  edit tx: Tx,
  checker: User,
  colleague: User,
  event_id: Text,
  id: Text,
  zone_id: Text,
) -> Bool fails nothing {
  require checker.role >= 1 and colleague.role >= 1
  claim result

  before = events.one(checker, db, event_id) catch _ { return true }
  readings.withdraw(checker, edit db, edit tx, event_id, id) catch _ {
    return not before.readings.any(entry => entry.id == id and entry.may_withdraw)
  }

  log = events.one(colleague, db, event_id) catch _ { return false }
  not before.is_closed()
    and log.readings.any(entry => entry.id == id and entry.withdrawn_at is not none)
    and latest(log.readings, zone_id)?.id != id
}
