// A manager's decisions about approved releases.
//
// Each makes its change first, and then compares what that did with what the manager was shown. A
// refusal saves nothing, so a slip in the page's forecast can stop a decision but never mislead
// one.
part of state

const effects_changed =
  "What this would do has changed since you saw it. Look again before you decide."

pub fn State.accept(edit self, edit tx: Tx, id: Str, seen: Seen<AcceptanceEffects>) {
  claim if succeeds { @has_accepted_as_seen(old self, id, seen.value) }

  if not permissions(tx.role).decide {
    fail calls.forbidden("Only a manager can accept a correction.")
  }

  manager = editor(tx)
  proposed = @open_correction(id)
  kind = @kind(manager, proposed.kind_id)
  before = @register()
  @decision_count += 1
  acceptance = Acceptance { number: @decision_count, signature: @signature(tx) }
  @corrections.put(id, Correction { ..proposed, status: :accepted(acceptance) })
  @record(manager, edit tx, id, "accepted the {@describe(proposed)}")
  seen.check_unchanged(
    AcceptanceEffects.between(before, @register(), proposed, kind),
    message: effects_changed,
  )
}

pub fn State.withdraw_or_reinstate(
  edit self,
  edit tx: Tx,
  release_id: Str,
  action: WithdrawalAction,
  seen: Seen<WithdrawalEffects>,
  reason: Reason,
) {
  claim if succeeds {
    @has_withdrawn_as_seen(old self, release_id, action, seen.value)
  }

  if not permissions(tx.role).decide {
    fail calls.forbidden("Only a manager can withdraw or reinstate a release.")
  }

  manager = editor(tx)
  release = @saved_release(release_id)
  if not release.is_approved() {
    fail calls.invalid("{release.version} is a draft, so it can't be withdrawn or reinstated.")
  }

  var steps = @withdrawals.get(release_id) else []
  is_withdrawn = steps.last()?.action == :withdraw
  match action {
    :withdraw if is_withdrawn => fail calls.invalid("{release.version} is already withdrawn.")
    :reinstate if not is_withdrawn => fail calls.invalid("{release.version} isn't withdrawn.")
    else => {}
  }

  before = @register()
  steps.push(WithdrawalStep { action, reason, signature: @signature(tx) })
  @withdrawals.put(release_id, steps)
  @decision_count += 1
  @record(manager, edit tx, release_id, "{action.past} {release.version}: {reason}")
  seen.check_unchanged(
    WithdrawalEffects.between(before, @register(), release_id),
    message: effects_changed,
  )
}

// ## What it means to decide on what one saw

// Whether just that correction has been accepted, and `seen` has each way back that this changed
// and what each covered release said before.
pub spec fn State.has_accepted_as_seen(
  self,
  before: State,
  id: Str,
  seen: AcceptanceEffects,
) -> Bool {
  opaque

  proposed = before.corrections.row(id) else return false
  kind = before.kinds.row(proposed.kind_id) else return false
  @has_accepted(id)
    and @corrections.differs_only_at(before.corrections, id)
    and identical(@withdrawals, before.withdrawals)
    and effects.are_all_changes(seen.changes, before.register(), @register())
    and effects.are_all_covered(seen.covered, before.register(), proposed, kind)
}

// Whether just that release has been withdrawn or reinstated, as asked, and `seen` has each way
// back that this changed.
pub spec fn State.has_withdrawn_as_seen(
  self,
  before: State,
  id: Str,
  action: WithdrawalAction,
  seen: WithdrawalEffects,
) -> Bool {
  opaque

  @withdrawals.row(id)?.last()?.action == action
    and @withdrawals.differs_only_at(before.withdrawals, id)
    and identical(@corrections, before.corrections)
    and effects.are_all_changes(seen.changes, before.register(), @register())
}

pub spec fn State.has_same_acceptances(self, other: State) -> Bool {
  every id: Text { @has_accepted(id) == other.has_accepted(id) }
}

spec fn State.has_accepted(self, id: Str) -> Bool {
  @corrections.row(id) is some(found) and found.status is :accepted(_)
}

pub spec fn State.has_same_withdrawals(self, other: State) -> Bool {
  every id: Text { @withdrawals.row(id) == other.withdrawals.row(id) }
}
