// Every call about events, zones, readings and "I'll go", as one function. A claim about it covers
// whatever anyone can send. Only proofs use it.
import calls { Edit, Seen }
import server/backend { Tx, User }
import ../share/density { Density }
import ../share/event { EventDetails, Stage }
import ../share/period { Period }
import ../share/plot { Plot }
import ../share/zone { Remark, ZoneDetails }
import ./events
import ./readings
import ./sample
import ./state { State }
import ./trips
import ./zones

// event_calls.tests fails if an export is missing.
pub type Route =
  | events_list
  | events_time
  | events_stamp
  | events_page_stamp
  | events_one
  | events_add
  | events_update
  | events_set_period
  | events_open
  | events_confirm_zones
  | events_close
  | zones_add
  | zones_update
  | zones_remove
  | zones_place
  | readings_record
  | readings_withdraw
  | trips_start
  | trips_cancel
  | sample_load

// Whatever a caller might send. Each route takes what it needs.
pub data Arguments {
  event_id: Text,
  id: Text,
  before: Text?,
  event: EventDetails,
  event_edit: Edit<EventDetails>,
  period: Period?,
  seen_stage: Seen<Stage>,
  seen_period_revision: Seen<Int>,
  seen_zones_revision: Seen<Int>,
  seen_reopenings: Seen<Int>,
  zone: ZoneDetails,
  zone_edit: Edit<ZoneDetails>,
  seen_zone: Seen<ZoneDetails>,
  plot: Plot?,
  density: Density,
  note: Remark,
  tapped_at: Moment?,
}

pub fn call(route: Route, user: User, edit db: State, edit tx: Tx, sent: Arguments) {
  Arguments { event_id, id, .. } = sent
  match route {
    :events_list => _ = events.list(user, db, sent.before)
    :events_time => _ = events.time(user, tx.now)
    :events_stamp => _ = events.stamp(user, db, tx.now, event_id)
    :events_page_stamp => _ = events.page_stamp(user, db, tx.now, sent.before)
    :events_one => _ = events.one(user, db, event_id)
    :events_add => _ = events.add(user, edit db, edit tx, sent.event)
    :events_update => _ = events.update(user, edit db, event_id, sent.event_edit)
    :events_set_period =>
      events.set_period(user, edit db, event_id, sent.seen_period_revision, sent.period)
    :events_open => events.open(user, edit db, event_id, sent.seen_stage)
    :events_confirm_zones => events.confirm_zones(user, edit db, event_id, sent.seen_zones_revision)
    :events_close => events.close(user, edit db, edit tx, event_id, sent.seen_reopenings)
    :zones_add => _ = zones.add(user, edit db, edit tx, event_id, sent.zone)
    :zones_update => _ = zones.update(user, edit db, event_id, id, sent.zone_edit)
    :zones_remove => zones.remove(user, edit db, event_id, id, sent.seen_zone)
    :zones_place => zones.place(user, edit db, event_id, id, sent.plot)
    :readings_record => _ =
      readings.record(user, edit db, edit tx, event_id, id, sent.density, sent.note, sent.tapped_at)
    :readings_withdraw => readings.withdraw(user, edit db, edit tx, event_id, id)
    :trips_start => trips.start(user, edit db, tx.now, event_id, id)
    :trips_cancel => trips.cancel(user, edit db, event_id)
    :sample_load => _ = sample.load(user, edit db, edit tx)
  }
}

// These two say what a call left alone. Here, no zone was added, removed or resized.
pub spec fn has_same_areas(before: State, after: State, id: Text) -> Bool {
  every zone_id: Text {
    before.saved_area((id, zone_id)) == after.saved_area((id, zone_id))
  }
}

pub spec fn has_same_readings(before: State, after: State, id: Text) -> Bool {
  every key: Text {
    before.saved_reading((id, key)) == after.saved_reading((id, key))
  }
}
