// What no change may do, whichever mutation makes it. If a rule is broken, nothing is saved. Each
// `proved require` has `stet prove` show that no mutation ever tries.
part of state

pub State is saved_state.Stored {
  keeps_members = true
  keeps_jobs = true
  staff_role = Role.editor.rank()  // The lowest rank for an export that takes `Staff`.

  fn rules(before: State, after: State, edit tx: Tx) {
    State { names, events, zones } = after
    is_editor = tx.role >= Role.editor.rank()

    only_own_name = names.all_changes(before.names, (id, _, _) => id == tx.user_id)
    tx.guard_rule("only an editor sets someone else's name", only_own_name or is_editor)

    same_set_up = events.all_changes(before.events, (_, _, _) => false)
      and zones.all_changes(before.zones, (_, _, _) => false)
    kept_set_up = tx.keeps_rule("only an editor sets up an event", same_set_up or is_editor)
    proved require kept_set_up

    kept_closed = tx.keeps_rule(
      "a closed log's claim and zones don't change",
      leaves_closed_logs_alone(before, after),
    )
    proved require kept_closed
  }
}

fn leaves_closed_logs_alone(before: State, after: State) -> Bool {
  after.events.all_changes(before.events, (_, was, now) => {
    was?.stage is not some(:closed(_)) or was?.details == now?.details
  })
    and after.zones.all_changes(before.zones, (key, _, _) => {
      before.events.get(key.0)?.stage is not some(:closed(_))
    })
}
