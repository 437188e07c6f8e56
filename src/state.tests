// These tests break each rule in rules.stet on purpose. The mutations never do, so nothing else
// would notice if a rule were weakened.

const rally = EventDetails { title: "Rally", place: "Square", claimant: "Union", claimed: 900 }

fn sample_state() -> State {
  var sample = State {}
  sample.events.insert("rally", Event { details: rally })
  sample
}

table role_of(user_id: Str) -> Role {
  "edna"        => :editor
  "ann" or "bo" => :checker
  else          => :waiting
}

fn is_allowed(user_id: Str, make_edit: fn(edit State)) -> Bool {
  before = sample_state()
  var after = copy before
  var tx = saved_state.fake_tx(user_id, Moment.epoch(), role_of(user_id).rank())
  make_edit(edit after)
  saved_state.run_rules(before, after, edit tx)
  tx.broken_rule is none
}

test "only an editor sets someone else's name" {
  expect is_allowed(each("ann", "edna"), db => db.names.put("ann", "Ann"))
  expect not is_allowed("bo", db => db.names.put("ann", "Ann"))
}

test "only an editor sets up an event" {
  (user, id) = (each("edna", "ann", "mal"), each("rally", "new"))
  larger = Event { details: EventDetails { ..rally, claimed: 9_000 } }
  expect is_allowed(user, db => db.events.put(id, larger)) == (user == "edna")
}
