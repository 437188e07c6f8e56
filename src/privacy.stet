// Proves that outsiders see nothing. Nothing calls this code, and `stet prove` shows that each
// claim is true. An outsider's rank is written out, so a slip in roles.stet can't move the rule.
import calls { CallError, Edit, Seen }
import server/backend { Now, Tx, User }
import ../share/density { Density }
import ../share/event { EventDetails, Stage }
import ../share/period { Period }
import ../share/plot { Plot }
import ../share/zone { Remark, ZoneDetails }
import ./account
import ./events
import ./readings
import ./sample
import ./state { State }
import ./trips
import ./zones

// Every export that has to do with an event. privacy.tests fails if one is missing.
pub type Route =
  | events_list
  | events_time
  | events_stamp
  | events_page_stamp
  | events_one
  | events_add
  | events_update
  | events_set_period
  | events_open
  | events_confirm_zones
  | events_close
  | zones_add
  | zones_update
  | zones_remove
  | zones_place
  | readings_record
  | readings_withdraw
  | trips_start
  | trips_cancel
  | sample_load

// Whatever a caller might send. Each route takes what it needs.
pub data Arguments {
  event_id: Text,
  id: Text,
  before: Text?,
  event: EventDetails,
  event_edit: Edit<EventDetails>,
  period: Period?,
  seen_stage: Seen<Stage>,
  seen_revision: Seen<Int>,
  zone: ZoneDetails,
  zone_edit: Edit<ZoneDetails>,
  seen_zone: Seen<ZoneDetails>,
  plot: Plot?,
  density: Density,
  note: Remark,
  tapped_at: Moment?,
}

pub fn call(route: Route, user: User, edit db: State, edit tx: Tx, sent: Arguments) {
  Arguments { event_id, id, .. } = sent
  match route {
    :events_list => _ = events.list(user, db, sent.before)
    :events_time => _ = events.time(user, tx.now)
    :events_stamp => _ = events.stamp(user, db, tx.now, event_id)
    :events_page_stamp => _ = events.page_stamp(user, db, tx.now, sent.before)
    :events_one => _ = events.one(user, db, event_id)
    :events_add => _ = events.add(user, edit db, edit tx, sent.event)
    :events_update => _ = events.update(user, edit db, event_id, sent.event_edit)
    :events_set_period =>
      events.set_period(user, edit db, event_id, sent.seen_revision, sent.period)
    :events_open => events.open(user, edit db, event_id, sent.seen_stage)
    :events_confirm_zones => events.confirm_zones(user, edit db, event_id, sent.seen_revision)
    :events_close => events.close(user, edit db, edit tx, event_id, sent.seen_revision)
    :zones_add => _ = zones.add(user, edit db, edit tx, event_id, sent.zone)
    :zones_update => _ = zones.update(user, edit db, event_id, id, sent.zone_edit)
    :zones_remove => zones.remove(user, edit db, event_id, id, sent.seen_zone)
    :zones_place => zones.place(user, edit db, event_id, id, sent.plot)
    :readings_record => _ =
      readings.record(user, edit db, edit tx, event_id, id, sent.density, sent.note, sent.tapped_at)
    :readings_withdraw => readings.withdraw(user, edit db, edit tx, event_id, id)
    :trips_start => trips.start(user, edit db, tx.now, event_id, id)
    :trips_cancel => trips.cancel(user, edit db, event_id)
    :sample_load => _ = sample.load(user, edit db, edit tx)
  }
}

// The refusal is the same whatever is saved or asked for, so it gives nothing away.
pub fn an_outsider_is_always_refused(
  route: Route,
  outsider: User,
  edit db: State,
  edit tx: Tx,
  sent: Arguments,
) -> ProofOnly<Bool> fails nothing {
  require outsider.role < 1
  claim result and identical(db, old db)

  call(route, outsider, edit db, edit tx, sent) catch failure {
    expected = calls.forbidden("An editor has to let you in before you can see the log.")
    return proof_only(failure is CallError(refusal) and identical(refusal, expected))
  }

  proof_only(false)
}

// These are the only queries that answer an outsider.
pub fn an_outsider_sees_only_their_own_name(outsider: User, db: State) -> Bool fails nothing {
  require outsider.role < 1
  claim result

  (name, is_editor) = (account.my_name(outsider, db), account.is_editor(outsider)) catch _ {
    return false
  }

  name == (db.names.get(outsider.id) else "") and not is_editor
}
