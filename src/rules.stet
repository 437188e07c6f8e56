// What no change may do, whichever mutation makes it. If a rule is broken, nothing is saved. Each
// `proved require` has `stet prove` show that no mutation ever tries.
part of state

pub State is saved_state.Stored {
  keeps_members = true
  keeps_jobs = true
  staff_role = Role.editor.rank()  // The lowest rank for an export that takes `Staff`.

  fn rules(before: State, after: State, edit tx: Tx) {
    // A new table won't compile until it's listed here, as a reminder to give it rules.
    State {
      names: _,
      senders: _,
      roster_revision: _,
      access_revisions: _,
      events,
      zones,
      log_revisions,
      readings,
      trips: _,
    } = after

    keep_people_rules(before, after, edit tx)
    keep_event_rules(before, after, edit tx)
    keep_zone_rules(before, after, edit tx)
    keep_reading_rules(before, after, edit tx)

    // This rule spans those topics. It has to stay here, since their `proved require` lines only
    // pass on to the mutations while this function has one of its own.
    are_revised = events.all_changes(before.events, (id, _, _) => after.is_revised(before, id))
      and zones.all_changes(before.zones, (key, _, _) => after.is_revised(before, key.0))
      and readings.all_changes(before.readings, (key, _, _) => after.is_revised(before, key.0))
      and log_revisions.all_changes(
        before.log_revisions,
        (id, _, _) => after.is_revised(before, id),
      )
    kept_revisions =
      tx.keeps_rule("a log's revision goes up with each change, and never down", are_revised)
    proved require kept_revisions
  }
}

fn is_by_editor(tx: Tx) -> Bool { tx.role >= Role.editor.rank() }

fn is_made_by(tx: Tx, checker_id: Str) -> Bool {
  checker_id == tx.user_id and tx.role >= Role.checker.rank()
}

fn State.is_revised(self, before: State, id: Str) -> Bool {
  @unguarded_log_revision(id) > before.unguarded_log_revision(id)
}

// An invariant, for a change that adds rows in a loop.
pub spec fn State.has_only_revised(self, before: State, event_id: Text) -> Bool {
  @is_revised(before, event_id) and every id: Text {
    id == event_id or @log_revisions.row(id) == before.log_revisions.row(id)
  }
}
