// These tests break each of State's rules on purpose. The mutations never do, so nothing else
// would notice if a rule were weakened.
import ../share/event { Name }

const rally = EventDetails { title: "Rally", place: "Square", claimant: "Union", claimed: 900 }

const a_zone = Zone { details: ZoneDetails { name: "Lawn", area: 100 } }

const corner = Plot { left: 0, top: 0, right: 1, bottom: 1 }
const pond = Zone { details: ZoneDetails { name: "Pond", area: 50 }, plot: corner }
const gate = Zone { details: ZoneDetails { name: "Gate", area: 70 } }

const anns = Reading {
  zone_id: "lawn",
  density: :dense,
  note: "",
  checker_id: "ann",
  taken_at: Moment.epoch(),
}

const withdrawn = Reading { ..anns, withdrawn_at: Moment.epoch() }

const paused = Zoning { zones_revision: 1, is_paused: true }

const five_past = Moment.epoch() + 5m

// The rally is open, with two readings by Ann, and the vigil is closed, with one.
fn sample_state() -> State {
  var sample = State {}
  sample.names.insert("bo", "Bo")
  sample.roster_revision = 3
  sample.access_revisions.insert("bo", 3)
  sample.events.insert("rally", Event { details: rally, stage: :open })
  sample.events.insert("vigil", Event { details: rally, stage: :closed(Moment.epoch()) })
  for event_id in ["rally", "vigil"] {
    sample.zones.insert((event_id, "lawn"), a_zone)
    sample.zones.insert((event_id, "unread"), pond)
  }

  sample.log_revisions.insert("rally", 7)
  sample.readings.insert(("rally", "1"), anns)
  sample.readings.insert(("rally", "2"), withdrawn)
  sample.readings.insert(("vigil", "1"), anns)
  sample
}

table role_of(user_id: Str) -> Role {
  "edna"        => :editor
  "ann" or "bo" => :checker
  else          => :waiting
}

// Each log starts the change with a new revision, as any change to it needs one.
fn is_allowed(user_id: Str, make_edit: fn(edit State), now: Moment = Moment.epoch()) -> Bool {
  before = sample_state()
  var after = copy before
  for id in ["rally", "vigil", "new"] { after.revise_log(id) }
  var tx = saved_state.fake_tx(user_id, now, role_of(user_id).rank())
  make_edit(edit after)
  saved_state.run_rules(before, after, edit tx)
  tx.broken_rule is none
}

// The same for a change to the rally's zones, which comes with a pause.
fn may_rezone(user_id: Str, make_edit: fn(edit State), zoning: Zoning = paused) -> Bool {
  is_allowed(user_id, db => {
    make_edit(edit db)
    db.events.put("rally", Event { details: rally, stage: :open, zoning })
  })
}

test "only an editor sets someone else's name" {
  expect is_allowed(each("ann", "edna"), db => db.names.put("ann", "Ann"))
  expect not is_allowed("bo", db => db.names.put("ann", "Ann"))
}

test "a checker can't rename themselves, and so pass their readings off as a colleague's" {
  user = each("bo", "edna")
  expect is_allowed(user, db => db.names.put("bo", "Ann")) == (user == "edna")
  expect is_allowed(user, db => db.names.remove("bo")) == (user == "edna")
}

test "only an editor sends or cancels an invitation" {
  user = each("edna", "ann", "mal")
  expect is_allowed(user, db => db.senders.put("cy", user)) == (user == "edna")
}

test "a change of access gets a new number, and is never forgotten" {
  (last, number) = (each(2, 3, 4), each(3, 4, 5))
  expect is_allowed("edna", db => {
    db.roster_revision = last
    db.access_revisions.put("cy", number)
  }) == (last == 4 and number == 4)

  expect is_allowed("edna", db => { db.roster_revision = last }) == (last >= 3)
  expect not is_allowed("edna", db => db.access_revisions.remove("bo"))
}

test "only an editor sets up an event" {
  (user, id) = (each("edna", "ann", "mal"), each("rally", "new"))
  larger = Event { details: EventDetails { ..rally, claimed: 9_000 }, stage: :open }
  expect is_allowed(user, db => db.events.put(id, larger)) == (user == "edna")
}

test "only an editor sets up zones" {
  user = each("edna", "ann", "mal")
  expect may_rezone(user, db => db.zones.put(("rally", "new"), gate)) == (user == "edna")
  expect may_rezone(user, db => db.zones.remove(("rally", "unread"))) == (user == "edna")
  rubbed_out = Zone { ..pond, plot: none }
  expect is_allowed(user, db => db.zones.put(("rally", "unread"), rubbed_out)) == (user == "edna")
}

test "adding, removing or resizing a zone pauses an open log" {
  zoning = Zoning { zones_revision: each(0, 1), is_paused: each(false, true) }
  larger = Zone { details: ZoneDetails { ..a_zone.details, area: 101 } }
  expect may_rezone("edna", db => db.zones.put(("rally", "new"), gate), zoning: zoning)
    == (zoning == paused)
  expect may_rezone("edna", db => db.zones.remove(("rally", "unread")), zoning: zoning)
    == (zoning == paused)
  expect may_rezone("edna", db => db.zones.put(("rally", "lawn"), larger), zoning: zoning)
    == (zoning == paused)
}

test "a paused log that has zones isn't closed, and a closed one isn't paused" {
  both = Event { details: rally, stage: :closed(Moment.epoch()), zoning: paused }
  expect not is_allowed("edna", db => db.events.put(each("rally", "vigil"), both))
}

test "a closed log's claim and zones don't change, though it can be reopened" {
  larger = EventDetails { ..rally, claimed: 9_000 }
  stage = each(Stage.open, Stage.closed(Moment.epoch()))
  expect not is_allowed("edna", db => db.events.put("vigil", Event { details: larger, stage }))
  expect not is_allowed("edna", db => db.zones.put(("vigil", "new"), gate))
  expect not is_allowed("edna", db => db.zones.remove(("vigil", "unread")))
  expect is_allowed("edna", db => db.events.put("vigil", Event { details: rally, stage: :open }))
}

test "only an editor sets the period, and not in a closed log" {
  (user, id) = (each("edna", "ann"), each("rally", "vigil"))
  period = Period { start: Moment.epoch(), end: five_past }
  expect is_allowed(user, db => {
    _ = db.events.update(id, event => { event.period = period })
  }) == (user == "edna" and id == "rally")
}

test "a closed log takes no withdrawal" {
  expect not is_allowed("ann", db => db.readings.put(("vigil", "1"), withdrawn))
}

fn may_set_stage(id: Str, stage: Stage) -> Bool {
  is_allowed("edna", db => db.events.put(id, Event { details: rally, stage }), now: five_past)
}

test "an event stays, and its clock stops only as it's closed" {
  expect may_set_stage("new", :setting_up) and may_set_stage("rally", :closed(five_past))
  expect not may_set_stage("rally", :closed(five_past + each(-1s, 1s)))
  expect not may_set_stage("vigil", :closed(five_past))
  expect not may_set_stage(each("rally", "vigil"), :setting_up)
  expect not is_allowed("edna", db => db.events.remove("rally"))
}

fn may_put_zone(id: Str, zone: Zone) -> Bool {
  may_rezone("edna", db => db.zones.put(("rally", id), zone))
}

test "no zone takes another's name" {
  shouted = Zone { details: ZoneDetails { name: "LAWN", area: 5 } }
  id = each("new", "unread", "lawn")
  expect may_put_zone(id, shouted) == (id == "lawn")
}

table Gap  | text: Str {
  space    | " "
  tab      | "\t"
  no_break | "\u{a0}"
  narrow   | "\u{202f}"
}

table Unseen     | text: Str {
  nothing        | ""
  zero_width     | "\u{200b}"
  soft_hyphen    | "\u{ad}"
  direction_mark | "\u{200e}"
}

test "two names are the same just if they read the same" (gaps: List<Gap>, mark: Unseen, n: u8) {
  gap = gaps.map(it => it.text).join(mark.text)
  name = Name.of("{gap}ga{mark.text}TE{if gaps.is_empty() { " " } else { gap }}{n % 3}") else return
  expect may_rezone("edna", db => {
    db.zones.put(("rally", "first"), Zone { details: ZoneDetails { name: "Gate 1", area: 5 } })
    db.zones.put(("rally", "second"), Zone { details: ZoneDetails { name, area: 5 } })
  }) == (n % 3 != 1)
}

test "no zone is drawn over another" {
  (id, left) = (each("new", "lawn", "unread"), each(1, 2))
  drawn = Zone { ..gate, plot: Plot { left, top: 1, right: 3, bottom: 3 } }
  expect may_put_zone(id, drawn) == (left == 2 or id == "unread")
}

fn may_save(user_id: Str, id: Str, reading: Reading) -> Bool {
  is_allowed(user_id, db => db.readings.put(("rally", id), reading))
}

test "a new reading is its checker's own, of a zone in an open log" {
  expect may_save("ann", "new", anns)
  expect not may_save(each("bo", "edna"), "new", anns)
  expect not may_save("mal", "new", Reading { ..anns, checker_id: "mal" })
  expect not may_save("ann", "new", Reading { ..anns, taken_at: Moment.epoch() + 1s })
  expect not may_save("ann", "new", Reading { ..anns, zone_id: "nowhere" })
  expect not may_save("ann", "new", withdrawn)
  expect not is_allowed("ann", db => db.readings.put(("vigil", "new"), anns))
}

test "a new reading comes after every earlier one" {
  expect may_save("ann", "3", anns)
  expect not may_save("ann", each("0", "15"), anns)
}

test "a reading only changes when its checker withdraws it" {
  expect may_save("ann", "1", withdrawn)
  expect not may_save(each("bo", "edna"), "1", withdrawn)
  expect not may_save("ann", "1", Reading { ..withdrawn, density: :empty })
  expect not may_save("ann", "2", anns)
  expect not is_allowed("ann", db => db.readings.remove(("rally", "1")))
}

test "a zone that has readings is never removed" {
  expect not may_rezone("edna", db => db.zones.remove(("rally", "lawn")))
}

test "a log's revision goes up with each change, and never down" {
  (change, revision) = (each(0..5), each(6, 7, 8))
  expect is_allowed(if change == 3 { "ann" } else { "edna" }, db => {
    db.log_revisions.put("rally", revision)
    match change {
      0 => db.events.put("rally", Event { details: rally, stage: :closed(Moment.epoch()) })
      1 => db.zones.put(("rally", "unread"), Zone { ..pond, plot: none })
      2 => db.readings.put(("rally", "3"), Reading { ..anns, checker_id: "edna" })
      3 => db.readings.put(("rally", "1"), withdrawn)
      else => {}
    }
  }) == (revision == 8 or (change == 4 and revision == 7))
}

test "a checker only says where they themselves are heading" {
  (user, trip) = (each("ann", "bo", "edna"), Trip { zone_id: "lawn", started_at: Moment.epoch() })
  expect is_allowed(user, db => db.trips.put(("rally", "ann"), trip)) == (user == "ann")
}
