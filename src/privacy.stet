// Proves that outsiders see nothing. Nothing calls this code, and `stet prove` shows that each
// claim is true. An outsider's rank is written out, so a slip in roles.stet can't move the rule.
import calls { CallError }
import server/backend { Tx, User }
import ./account
import ./event_calls { Arguments, Route, call }
import ./state { State }

// The refusal is the same whatever is saved or asked for, so it gives nothing away.
pub fn an_outsider_is_always_refused(
  route: Route,
  outsider: User,
  edit db: State,
  edit tx: Tx,
  sent: Arguments,
) -> ProofOnly<Bool> fails nothing {
  require outsider.role < 1
  claim result and identical(db, old db)

  call(route, outsider, edit db, edit tx, sent) catch failure {
    expected = calls.forbidden("An editor has to let you in before you can see the log.")
    return proof_only(failure is CallError(refusal) and identical(refusal, expected))
  }

  proof_only(false)
}

// These are the only queries that answer an outsider.
pub fn an_outsider_sees_only_their_own_name(outsider: User, db: State) -> Bool fails nothing {
  require outsider.role < 1
  claim result

  (name, is_editor) = (account.my_name(outsider, db), account.is_editor(outsider)) catch _ {
    return false
  }

  name == (db.names.get(outsider.id) else "") and not is_editor
}
