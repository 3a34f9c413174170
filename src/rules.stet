// The rules that every change has to follow, whichever mutation makes it. If one is broken, nothing
// is saved. Each `proved require` has `stet prove` show that no mutation can break that rule.
part of state

pub State is saved_state.Stored {
  keeps_members = true
  keeps_jobs = true
  staff_role = Role.manager.rank()  // An export that takes `Staff` is only for managers.

  fn rules(before: State, after: State, edit tx: Tx) {
    State { names, kinds, releases } = after

    only_own_name = names.all_changes(before.names, (member_id, _, _) => member_id == tx.user_id)
    tx.guard_rule(
      "only a manager can set someone else's name",
      only_own_name or tx.role >= Role.manager.rank(),
    )

    is_unchanged = kinds.all_changes(before.kinds, (_, _, _) => false)
      and releases.all_changes(before.releases, (_, _, _) => false)
    kept_read_only =
      tx.keeps_rule("a viewer changes nothing", is_unchanged or tx.role >= Role.developer.rank())
    proved require kept_read_only

    // Changing it would change what frozen releases count as saying.
    since_is_fixed = kinds.all_changes(
      before.kinds,
      (_, old_kind, new_kind) => match (old_kind, new_kind) {
        (some(was), some(now)) => was.since == now.since
        else => true
      },
    )
    kept_since = tx.keeps_rule("the version that first keeps a kind never changes", since_is_fixed)
    proved require kept_since
  }
}
