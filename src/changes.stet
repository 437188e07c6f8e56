// The only ways to change State's private tables.
part of state

fn State.revise_log(edit self, id: Str) { @log_revisions.put(id, @unguarded_log_revision(id) + 1) }

fn State.put_event(edit self, id: Str, saved: Event) {
  @events.put(id, saved)
  @revise_log(id)
}

pub fn State.add_event(edit self, _: Editor, id: Str, details: EventDetails) {
  @events.insert(id, Event { details })
  @revise_log(id)
}

pub fn State.set_details(edit self, editor: Editor, id: Str, details: EventDetails) {
  @put_event(id, Event { ..@event_to_set_up(editor, id), details })
}

pub fn State.set_period(edit self, editor: Editor, id: Str, period: Period?) {
  saved = @event_to_set_up(editor, id)
  if saved.period == period { return }
  @put_event(id, Event { ..saved, period, period_revision: saved.period_revision + 1 })
}

pub fn State.set_stage(edit self, editor: Editor, id: Str, stage: Stage) {
  saved = @event(editor.teammate, id)
  reopenings = saved.reopenings + (if saved.stage is :closed(_) and stage is :open { 1 } else { 0 })
  @put_event(id, Event { ..saved, stage, reopenings })
}

pub fn State.put_zone(edit self, editor: Editor, event_id: Str, id: Str, saved: Zone) {
  _ = @event_to_set_up(editor, event_id)
  if @is_name_taken((event_id, id), saved.details.name) {
    fail calls.invalid("There's already a zone with that name.", field: "name")
  }

  if saved.plot is some(drawn) and @zone_under((event_id, id), drawn) is some(other) {
    fail calls.invalid("That would cover part of {other.details.name}.")
  }

  if @zones.get((event_id, id))?.details.area != saved.details.area { @pause(editor, event_id) }
  @zones.put((event_id, id), saved)
  @revise_log(event_id)
}

// A log that's being set up has no verdict to pause.
fn State.pause(edit self, editor: Editor, id: Str) {
  saved = @event(editor.teammate, id)
  if saved.stage is not :open { return }
  zoning = Zoning { zones_revision: saved.zoning.zones_revision + 1, is_paused: true }
  @put_event(id, Event { ..saved, zoning })
}

pub fn State.end_pause(edit self, editor: Editor, id: Str) {
  var saved = @event_to_set_up(editor, id)
  saved.zoning.is_paused = false
  @put_event(id, saved)
}

// Names that read the same have the same key, whatever their case, spacing or invisible marks.
fn zone_name_key(name: Str) -> Text {
  visible = unicode.split_where(name, unicode.is_default_ignorable).join("")
  unicode.name_key(unicode.words(visible).join(" "))
}

// A zone that was entered twice would have its people counted twice.
fn State.is_name_taken(self, key: (Text, Text), name: Str) -> Bool {
  claim result == any id: Text {
    id != key.1
      and @zones.row((key.0, id)) is some(other)
      and zone_name_key(other.details.name) == zone_name_key(name)
  }

  wanted = zone_name_key(name)
  @other_zones(key).any(other => zone_name_key(other.details.name) == wanted)
}

fn State.zone_under(self, key: (Text, Text), drawn: Plot) -> Zone? {
  claim (result is not none) == any id: Text {
    id != key.1 and @zones.row((key.0, id))?.plot is some(other) and other.overlaps(drawn)
  }

  @other_zones(key).first_where(other => other.plot?.overlaps(drawn) == true)
}

// The rest of that event's zones.
fn State.other_zones(self, key: (Text, Text)) -> List<Zone> {
  claim every other in result {
    any id: Text { id != key.1 and @zones.row((key.0, id)) == other }
  }

  rows = @zones.all().under(key.0).to_list().filter(row => row.0 != key)
  prove every (other_key, other) in rows {
    other_key.1 != key.1 and @zones.row((key.0, other_key.1)) == other
  }

  rows.map(row => row.1)
}

pub fn State.remove_zone(edit self, editor: Editor, event_id: Str, id: Str) {
  _ = @event_to_set_up(editor, event_id)
  if @has_readings((event_id, id)) {
    fail calls.invalid("This zone has readings in the log, so it has to stay.")
  }

  @pause(editor, event_id)
  @zones.remove((event_id, id))
  @revise_log(event_id)
}

fn State.has_readings(self, zone_key: (Text, Text)) -> Bool {
  @readings.count_by(it => it.zone, zone_key) > 0
}

fn State.would_come_last(self, event_id: Str, id: Str) -> Bool {
  claim result == every other: Text { @readings.row((event_id, other)) is none or other < id }

  later = @readings.all().under(event_id).from((event_id, id)).keys()
  prove if later.first() is some(key) {
    @readings.row((event_id, key.1)) is not none and not (key.1 < id)
  }

  later.is_empty()
}

pub fn State.add_reading(edit self, checker: Teammate, event_id: Str, id: Str, reading: Reading) {
  match @event(checker, event_id).stage {
    :setting_up => fail calls.invalid("This log isn't open yet, so your reading wasn't saved.")
    :closed(_) => fail calls.invalid("This log has been closed, so your reading wasn't saved.")
    :open => {}
  }

  _ = @zone(checker, event_id, reading.zone_id)
  if not @would_come_last(event_id, id) { panic("each new id sorts after the earlier ones") }
  @readings.insert((event_id, id), reading)
  @revise_log(event_id)
  if @trips.get((event_id, checker.id))?.zone_id == reading.zone_id { @end_trip(checker, event_id) }
}

pub fn State.withdraw_reading(edit self, checker: Teammate, event_id: Str, id: Str, now: Moment) {
  reading = @own_reading(checker, event_id, id)
  if @event(checker, event_id).stage is :closed(_) {
    fail calls.invalid("This log is closed. Ask an editor to reopen it.")
  }

  if reading.withdrawn_at is none {
    @readings.put((event_id, id), Reading { ..reading, withdrawn_at: now })
    @revise_log(event_id)
  }
}

pub fn State.start_trip(edit self, checker: Teammate, event_id: Str, trip: Trip) {
  if @event(checker, event_id).stage is not :open { fail calls.invalid("This log isn't open.") }
  _ = @zone(checker, event_id, trip.zone_id)
  @trips.put((event_id, checker.id), trip)
}

pub fn State.end_trip(edit self, checker: Teammate, event_id: Str) {
  @trips.remove((event_id, checker.id))
}

pub fn State.set_sender(edit self, sender: Staff, invited_id: Str) {
  @senders.put(invited_id, sender.id)
}

pub fn State.forget_sender(edit self, _: Staff, invited_id: Str) { @senders.remove(invited_id) }

pub fn State.revise_access(edit self, _: Staff, email: Str) {
  @roster_revision += 1
  @access_revisions.put(address_key(email), @roster_revision)
}
