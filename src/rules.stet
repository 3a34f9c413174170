// The rules that every change has to follow, whichever mutation makes it. If one is broken, nothing
// is saved. Each `proved require` has `stet prove` show that no mutation can break that rule.
part of state

pub State is saved_state.Stored {
  keeps_members = true
  keeps_jobs = true
  staff_role = Role.manager.rank()  // An export that takes `Staff` is only for managers.

  fn rules(before: State, after: State, edit tx: Tx) {
    State { names, kinds, releases } = after

    only_own_name = names.all_changes(before.names, (member_id, _, _) => member_id == tx.user_id)
    tx.guard_rule(
      "only a manager can set someone else's name",
      only_own_name or tx.role >= Role.manager.rank(),
    )

    is_unchanged = kinds.all_changes(before.kinds, (_, _, _) => false)
      and releases.all_changes(before.releases, (_, _, _) => false)
    kept_read_only =
      tx.keeps_rule("a viewer changes nothing", is_unchanged or tx.role >= Role.developer.rank())
    proved require kept_read_only

    // Changing it would change what frozen releases count as saying.
    since_is_fixed = kinds.all_changes(
      before.kinds,
      (_, old_kind, new_kind) => match (old_kind, new_kind) {
        (some(was), some(now)) => was.since == now.since
        else => true
      },
    )
    kept_since = tx.keeps_rule("the version that first keeps a kind never changes", since_is_fixed)
    proved require kept_since
  }

  // This is checked after every change, and also on the rows that a new build starts with.
  fn invariants(before: State, after: State, edit checks: saved_state.Checks) {
    State { kinds, releases, .. } = after

    names_listed = releases.all_new_values(
      before.releases,
      release => release.declarations,
      declarations => declarations.all((kind_id, declared) => after.lists(kind_id, declared)),
    )
    checks.guard_rule("a release only names formats that are listed", names_listed)

    stay_listed = kinds.all_changes(before.kinds, (kind_id, _, _) => {
      releases.all().values().all(release => {
        declared = release.declarations.get(kind_id) else return true
        after.lists(kind_id, declared)
      })
    })

    checks.guard_rule("a format that a release names stays listed", stay_listed)
  }
}

fn State.lists(self, kind_id: Str, declared: Declaration) -> Bool {
  @kinds.get(kind_id) is some(kind) and kind.unlisted_format(declared) is none
}
