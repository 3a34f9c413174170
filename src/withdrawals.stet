// Withdrawing an approved release, and reinstating it.
import calls { Seen }
import server/backend { Tx }
import ../share/effects { WithdrawalEffects }
import ../share/register { Reason, WithdrawalAction }
import ./state { State }

export mutation decide(
  edit db: State,
  edit tx: Tx,
  id: Text,
  action: WithdrawalAction,
  seen: Seen<WithdrawalEffects>,
  reason: Reason,
) {
  claim if succeeds { db.has_withdrawn_as_seen(old db, id, action, seen.value) }

  db.withdraw_or_reinstate(edit tx, id, action, seen, reason)
}
