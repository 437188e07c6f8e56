// Who may see and do what. Reading a row takes a Teammate, and setting up an event takes an Editor.
// Only this module can make either, so no query or mutation can skip the test.
part of state

// A checker or an editor.
pub check Teammate { pub readonly id: Text }

pub check Editor { pub readonly teammate: Teammate }

pub fn Teammate.new(user: User) -> Teammate {
  claim succeeds == (user.role >= 1)
  claim if succeeds { result.id == user.id }

  if user.role < Role.checker.rank() {
    fail calls.forbidden("An editor has to let you in before you can see the log.")
  }

  Teammate { id: user.id }
}

pub fn Editor.new(user: User) -> Editor {
  claim succeeds == (user.role >= 5)

  teammate = Teammate(user)
  if user.role < Role.editor.rank() { fail calls.forbidden("Only an editor can do that.") }
  Editor { teammate }
}

// One page of the events' ids, newest first.
pub fn State.event_ids(self, _: Teammate, cursor: Str, limit: Int) -> store.Page<Text> {
  @events.all().reversed().page(cursor, limit, (id, _) => some(copy id))
}

// These are only for claims, so no code can read an event by them.
pub spec fn State.saved_event(self, id: Str) -> Event? { @events.get(id) }
pub spec fn State.saved_area(self, key: (Text, Text)) -> Area? { @zones.row(key)?.details.area }
pub spec fn State.saved_reading(self, key: (Text, Text)) -> Reading? { @readings.get(key) }

pub fn State.event(self, _: Teammate, id: Str) -> Event {
  @events.get(id) else fail calls.not_found("There's no such event.")
}

pub fn State.log_revision(self, _: Teammate, id: Str) -> Int { @unguarded_log_revision(id) }

// For the changes and their rules, which have no Teammate to show.
fn State.unguarded_log_revision(self, id: Str) -> Int { @log_revisions.get(id) else 0 }

// An event's zones and their ids, in the order that they were added.
pub fn State.zones_of(self, _: Teammate, event_id: Str) -> List<(Text, Zone)> {
  claim every (id, saved) in result { @zones.row((event_id, id)) == saved }
  claim every id: Text {
    @zones.row((event_id, id)) is none or any row in result { row.0 == id }
  }

  claim every i in 1..result.size { result[i - 1].0 < result[i].0 }

  @zones.all().under(event_id).to_list().map(((key, saved)) => (key.1, saved))
}

pub fn State.zone(self, _: Teammate, event_id: Str, id: Str) -> Zone {
  @zones.get((event_id, id)) else fail calls.not_found("That zone is no longer part of this event.")
}

fn State.event_to_set_up(self, editor: Editor, id: Str) -> Event {
  saved = @event(editor.teammate, id)
  if saved.stage is :closed(_) {
    fail calls.invalid("This log is closed. Reopen it to change that.")
  }

  saved
}

// An event's readings and their ids, oldest first.
pub fn State.readings_of(self, _: Teammate, event_id: Str) -> List<(Text, Reading)> {
  claim every (id, saved) in result { @readings.row((event_id, id)) == saved }
  claim every id: Text {
    @readings.row((event_id, id)) is none or any row in result { row.0 == id }
  }

  claim every i in 1..result.size { result[i - 1].0 < result[i].0 }

  @readings.all().under(event_id).to_list().map(((key, saved)) => (key.1, saved))
}

pub fn Teammate.owns(self, reading: Reading) -> Bool { reading.checker_id == @id }

fn State.own_reading(self, checker: Teammate, event_id: Str, id: Str) -> Reading {
  reading = @readings.get((event_id, id)) else fail calls.not_found("There's no such reading.")
  if not checker.owns(reading) {
    fail calls.forbidden("Only the checker who took a reading can withdraw it.")
  }

  reading
}

// Each checker's id, and where they last said that they were heading.
pub fn State.trips_of(self, _: Teammate, event_id: Str) -> List<(Text, Trip)> {
  @trips.all().under(event_id).map(row => (row.key().1, row.value()))
}

// The ids of those whom this editor was the last to invite, whether or not they've accepted.
pub fn State.invited_by(self, _: Staff, sender_id: Str) -> List<Text> {
  @senders.all().to_list().filter(row => row.1 == sender_id).map(row => row.0)
}

pub fn State.roster_revision(self, _: Staff) -> Int { @roster_revision }

pub fn State.access_revision(self, _: Staff, email: Str) -> Int {
  @access_revisions.get(address_key(email)) else 0
}

// The same for each way of writing an email address.
fn address_key(email: Str) -> Text { unicode.name_key(email) }
