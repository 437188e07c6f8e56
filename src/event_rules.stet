// The rules for an event as a whole: who sets it up, and how it's closed.
part of state

fn keep_event_rules(before: State, after: State, edit tx: Tx) {
  same_set_up = after.events.all_changes(before.events, (_, _, _) => false)
    and after.zones.all_changes(before.zones, (_, _, _) => false)
  kept_set_up = tx.keeps_rule("only an editor sets up an event", same_set_up or is_by_editor(tx))
  proved require kept_set_up

  kept_closed = tx.keeps_rule(
    "a closed log's claim, period, zones and readings don't change",
    leaves_closed_logs_alone(before, after),
  )
  proved require kept_closed

  stages_in_order = after.events.all_changes(before.events, (_, was, now) => {
    now is some(event) and may_follow(was?.stage, event.stage, tx)
  })

  kept_stages =
    tx.keeps_rule("an event stays, and its clock stops only as it's closed", stages_in_order)
  proved require kept_stages

  closed_unpaused = after.events.all_changes(before.events, (id, _, now) => {
    is_closing = after.is_closed(id) and not before.is_closed(id)
    not is_closing or now?.zoning.is_paused == false or after.zones.count_under(id) == 0
  })

  kept_open = tx.keeps_rule("a paused log that has zones isn't closed", closed_unpaused)
  proved require kept_open
}

fn leaves_closed_logs_alone(before: State, after: State) -> Bool {
  after.events.all_changes(before.events, (_, was, now) => {
    was?.stage is not some(:closed(_))
      or (was?.details == now?.details
        and was?.zoning == now?.zoning
        and was?.period == now?.period)
  })
    and after.zones.all_changes(before.zones, (key, _, _) => not before.is_closed(key.0))
    and after.readings.all_changes(before.readings, (key, _, _) => not before.is_closed(key.0))
}

fn State.is_closed(self, id: Str) -> Bool { @events.get(id)?.stage is some(:closed(_)) }

fn may_follow(was: Stage?, now: Stage, tx: Tx) -> Bool {
  was == now or match now {
    :setting_up => was is none
    :open => true
    :closed(stopped) => was is some(:open) and stopped == tx.now
  }
}
