// The rules for names, invitations and access, and for where people say that they're heading.
part of state

fn keep_people_rules(before: State, after: State, edit tx: Tx) {
  is_joining =
    after.names.all_changes(before.names, (id, was, _) => id == tx.user_id and was is none)
  kept_names = tx.keeps_rule(
    "once someone has joined, only an editor changes their name",
    is_joining or is_by_editor(tx),
  )
  proved require kept_names

  same_senders = after.senders.all_changes(before.senders, (_, _, _) => false)
  kept_senders =
    tx.keeps_rule("only an editor sends or cancels an invitation", same_senders or is_by_editor(tx))
  proved require kept_senders

  are_numbered = after.roster_revision >= before.roster_revision
    and after.access_revisions.all_changes(before.access_revisions, (_, _, now) => {
      now is some(number) and before.roster_revision < number <= after.roster_revision
    })

  kept_numbers =
    tx.keeps_rule("a change of access gets a new number, and is never forgotten", are_numbered)
  proved require kept_numbers

  only_own_trip = after.trips.all_changes(before.trips, (key, _, _) => is_made_by(tx, key.1))
  kept_trips = tx.keeps_rule("a checker only says where they themselves are heading", only_own_trip)
  proved require kept_trips
}
