// The rules for a log's readings.
part of state

fn keep_reading_rules(before: State, after: State, edit tx: Tx) {
  are_genuine = after.readings.all_changes(before.readings, (key, was, now) => {
    was is not none or (now is some(added) and is_genuine(after, key.0, added, tx))
  })

  kept_genuine =
    tx.keeps_rule("a new reading is its checker's own, of a zone in an open log", are_genuine)
  proved require kept_genuine

  added_last = after.readings.all_changes(before.readings, (key, was, _) => {
    was is not none or before.would_come_last(key.0, key.1)
  })

  kept_order = tx.keeps_rule("a new reading comes after every earlier one", added_last)
  proved require kept_order

  only_withdrawn = after.readings.all_changes(before.readings, (_, was, now) => {
    previous = was else return true
    is_own_withdrawal(previous, now, tx)
  })

  kept_log = tx.keeps_rule("a reading only changes when its checker withdraws it", only_withdrawn)
  proved require kept_log
}

fn is_genuine(after: State, event_id: Str, added: Reading, tx: Tx) -> Bool {
  is_made_by(tx, added.checker_id)
    and added.taken_at == tx.now
    and added.withdrawn_at is none
    and after.events.get(event_id)?.stage is some(:open)
    and after.zones.has((event_id, added.zone_id))
}

fn is_own_withdrawal(was: Reading, now: Reading?, tx: Tx) -> Bool {
  is_made_by(tx, was.checker_id)
    and was.withdrawn_at is none
    and now == Reading { ..was, withdrawn_at: tx.now }
}

// An invariant, for a change that adds rows in a loop.
pub spec fn State.has_new_readings_last(self, before: State) -> Bool {
  every key: (Text, Text) {
    if before.readings.row(key) is not none {
      @readings.row(key) is not none
    } else if @readings.row(key) is not none {
      every id: Text { before.readings.row((key.0, id)) is none or id < key.1 }
    }
  }
}
