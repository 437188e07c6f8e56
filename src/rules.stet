// What no change may do, whichever mutation makes it. If a rule is broken, nothing is saved. Each
// `proved require` has `stet prove` show that no mutation ever tries.
part of state

pub State is saved_state.Stored {
  keeps_members = true
  keeps_jobs = true
  staff_role = Role.editor.rank()  // The lowest rank for an export that takes `Staff`.

  fn rules(before: State, after: State, edit tx: Tx) {
    State {
      names,
      senders,
      last_access_change,
      access_changes,
      events,
      zones,
      revisions,
      readings,
      trips,
    } = after

    is_editor = tx.role >= Role.editor.rank()

    is_joining = names.all_changes(before.names, (id, was, _) => id == tx.user_id and was is none)
    kept_names = tx.keeps_rule(
      "once someone has joined, only an editor changes their name",
      is_joining or is_editor,
    )
    proved require kept_names

    same_senders = senders.all_changes(before.senders, (_, _, _) => false)
    kept_senders =
      tx.keeps_rule("only an editor sends or cancels an invitation", same_senders or is_editor)
    proved require kept_senders

    are_numbered = last_access_change >= before.last_access_change
      and access_changes.all_changes(before.access_changes, (_, _, now) => {
        now is some(number) and before.last_access_change < number <= last_access_change
      })

    kept_numbers =
      tx.keeps_rule("a change of access gets a new number, and is never forgotten", are_numbered)
    proved require kept_numbers

    same_set_up = events.all_changes(before.events, (_, _, _) => false)
      and zones.all_changes(before.zones, (_, _, _) => false)
    kept_set_up = tx.keeps_rule("only an editor sets up an event", same_set_up or is_editor)
    proved require kept_set_up

    kept_closed = tx.keeps_rule(
      "a closed log's claim, period, zones and readings don't change",
      leaves_closed_logs_alone(before, after),
    )
    proved require kept_closed

    stages_in_order = events.all_changes(before.events, (_, was, now) => {
      now is some(event) and may_follow(was?.stage, event.stage, tx)
    })

    kept_stages =
      tx.keeps_rule("an event stays, and its clock stops only as it's closed", stages_in_order)
    proved require kept_stages

    changes_pause = zones.all_changes(before.zones, (key, was, now) => {
      was?.details.area == now?.details.area or is_paused_afresh(before, after, key.0)
    })

    kept_pauses =
      tx.keeps_rule("adding, removing or resizing a zone pauses an open log", changes_pause)
    proved require kept_pauses

    closed_unpaused = events.all_changes(before.events, (id, _, now) => {
      is_closing = after.is_closed(id) and not before.is_closed(id)
      not is_closing or now?.zoning.is_paused == false or zones.count_under(id) == 0
    })

    kept_open = tx.keeps_rule("a paused log that has zones isn't closed", closed_unpaused)
    proved require kept_open

    names_differ = zones.all_changes(before.zones, (key, was, now) => {
      zone = now else return true
      was?.details.name == zone.details.name or not after.is_name_taken(key, zone.details.name)
    })

    kept_zone_names = tx.keeps_rule("no zone takes another's name", names_differ)
    proved require kept_zone_names

    are_apart = zones.all_changes(before.zones, (key, was, now) => {
      drawn = now?.plot else return true
      was?.plot == drawn or after.zone_under(key, drawn) is none
    })

    kept_apart = tx.keeps_rule("no zone is drawn over another", are_apart)
    proved require kept_apart

    are_genuine = readings.all_changes(before.readings, (key, was, now) => {
      was is not none or (now is some(added) and is_genuine(after, key.0, added, tx))
    })

    kept_genuine =
      tx.keeps_rule("a new reading is its checker's own, of a zone in an open log", are_genuine)
    proved require kept_genuine

    added_last = readings.all_changes(before.readings, (key, was, _) => {
      was is not none or before.would_come_last(key.0, key.1)
    })

    kept_order = tx.keeps_rule("a new reading comes after every earlier one", added_last)
    proved require kept_order

    only_withdrawn = readings.all_changes(before.readings, (_, was, now) => {
      previous = was else return true
      is_own_withdrawal(previous, now, tx)
    })

    kept_log = tx.keeps_rule("a reading only changes when its checker withdraws it", only_withdrawn)
    proved require kept_log

    // If this same change adds the reading, `is_genuine` has already found its zone.
    read_zones_stay = zones.all_changes(before.zones, (key, _, now) => {
      now is not none or not before.has_readings(key)
    })

    kept_zones = tx.keeps_rule("a zone that has readings is never removed", read_zones_stay)
    proved require kept_zones

    are_revised = events.all_changes(before.events, (id, _, _) => after.is_revised(before, id))
      and zones.all_changes(before.zones, (key, _, _) => after.is_revised(before, key.0))
      and readings.all_changes(before.readings, (key, _, _) => after.is_revised(before, key.0))
      and revisions.all_changes(before.revisions, (id, _, _) => after.is_revised(before, id))
    kept_revisions =
      tx.keeps_rule("a log's revision goes up with each change, and never down", are_revised)
    proved require kept_revisions

    only_own_trip = trips.all_changes(before.trips, (key, _, _) => is_made_by(tx, key.1))
    kept_trips =
      tx.keeps_rule("a checker only says where they themselves are heading", only_own_trip)
    proved require kept_trips
  }
}

fn leaves_closed_logs_alone(before: State, after: State) -> Bool {
  after.events.all_changes(before.events, (_, was, now) => {
    was?.stage is not some(:closed(_))
      or (was?.details == now?.details
        and was?.zoning == now?.zoning
        and was?.period == now?.period)
  })
    and after.zones.all_changes(before.zones, (key, _, _) => not before.is_closed(key.0))
    and after.readings.all_changes(before.readings, (key, _, _) => not before.is_closed(key.0))
}

fn State.is_revised(self, before: State, id: Str) -> Bool { @revision(id) > before.revision(id) }

fn State.is_closed(self, id: Str) -> Bool { @events.get(id)?.stage is some(:closed(_)) }

// The new revision is what stops a screen that's behind from confirming the zones.
fn is_paused_afresh(before: State, after: State, id: Str) -> Bool {
  was = before.events.get(id) else return true
  now = after.events.get(id) else return false
  was.stage is not :open or (now.zoning.is_paused and now.zoning.revision > was.zoning.revision)
}

fn may_follow(was: Stage?, now: Stage, tx: Tx) -> Bool {
  was == now or match now {
    :setting_up => was is none
    :open => true
    :closed(stopped) => was is some(:open) and stopped == tx.now
  }
}

fn is_genuine(after: State, event_id: Str, added: Reading, tx: Tx) -> Bool {
  is_made_by(tx, added.checker_id)
    and added.taken_at == tx.now
    and added.withdrawn_at is none
    and after.events.get(event_id)?.stage is some(:open)
    and after.zones.has((event_id, added.zone_id))
}

fn is_own_withdrawal(was: Reading, now: Reading?, tx: Tx) -> Bool {
  is_made_by(tx, was.checker_id)
    and was.withdrawn_at is none
    and now == Reading { ..was, withdrawn_at: tx.now }
}

fn is_made_by(tx: Tx, checker_id: Str) -> Bool {
  checker_id == tx.user_id and tx.role >= Role.checker.rank()
}

// The rest are invariants, for a change that adds rows in a loop.

pub spec fn State.has_new_zones_apart(self, before: State) -> Bool {
  every key: (Text, Text) {
    if @zones.row(key) is some(zone) and before.zones.row(key) != zone {
      every id: Text {
        if id != key.1 and @zones.row((key.0, id)) is some(other) {
          name_key(other.details.name) != name_key(zone.details.name)
            and not (zone.plot is some(drawn)
              and other.plot is some(there)
              and there.overlaps(drawn))
        }
      }
    }
  }
}

pub spec fn State.has_new_readings_last(self, before: State) -> Bool {
  every key: (Text, Text) {
    if before.readings.row(key) is not none {
      @readings.row(key) is not none
    } else if @readings.row(key) is not none {
      every id: Text { before.readings.row((key.0, id)) is none or id < key.1 }
    }
  }
}

pub spec fn State.has_only_revised(self, before: State, event_id: Text) -> Bool {
  @is_revised(before, event_id) and every id: Text {
    id == event_id or @revisions.row(id) == before.revisions.row(id)
  }
}
