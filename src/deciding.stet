// A manager's decisions about approved releases.
//
// Each makes its change first, and then compares what that did with what the manager was shown. A
// refusal saves nothing, so a slip in the page's forecast can stop a decision but never mislead
// one.
part of state

const effects_changed =
  "What this would do has changed since you saw it. Look again before you decide."

pub fn State.accept(edit self, edit tx: Tx, id: Str, seen: Seen<AcceptanceEffects>) {
  if not permissions(tx.role).decide {
    fail calls.forbidden("Only a manager can accept a correction.")
  }

  manager = editor(tx)
  proposed = @open_correction(id)
  kind = @kind(manager, proposed.kind_id)
  before = @register()
  @decision_count += 1
  acceptance = Acceptance { number: @decision_count, signature: @signature(tx) }
  @corrections.put(id, Correction { ..proposed, status: :accepted(acceptance) })
  @record(manager, edit tx, id, "accepted the {@describe(proposed)}")
  seen.check_unchanged(
    AcceptanceEffects.between(before, @register(), proposed, kind),
    message: effects_changed,
  )
}

pub fn State.withdraw_or_reinstate(
  edit self,
  edit tx: Tx,
  release_id: Str,
  action: WithdrawalAction,
  seen: Seen<WithdrawalEffects>,
  reason: Reason,
) {
  if not permissions(tx.role).decide {
    fail calls.forbidden("Only a manager can withdraw or reinstate a release.")
  }

  manager = editor(tx)
  release = @saved_release(release_id)
  if not release.is_approved() {
    fail calls.invalid("{release.version} is a draft, so it can't be withdrawn or reinstated.")
  }

  before = @register()
  match action {
    :withdraw if before.is_withdrawn(release) =>
      fail calls.invalid("{release.version} is already withdrawn.")
    :reinstate if not before.is_withdrawn(release) =>
      fail calls.invalid("{release.version} isn't withdrawn.")
    else => {}
  }

  var steps = @withdrawals.get(release_id) else []
  steps.push(WithdrawalStep { action, reason, signature: @signature(tx) })
  @withdrawals.put(release_id, steps)
  @decision_count += 1
  @record(manager, edit tx, release_id, "{action.past} {release.version}: {reason}")
  seen.check_unchanged(
    WithdrawalEffects.between(before, @register(), release_id),
    message: effects_changed,
  )
}
