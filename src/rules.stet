// The rules that every change has to follow, whichever mutation makes it. If one is broken, nothing
// is saved. Each `proved require` has `stet prove` show that no mutation can break that rule.
part of state

pub State is saved_state.Stored {
  keeps_members = true
  keeps_jobs = true
  staff_role = Role.manager.rank()  // An export that takes `Staff` is only for managers.

  fn rules(before: State, after: State, edit tx: Tx) {
    State { names, kinds, releases, history } = after

    only_own_name = names.all_changes(before.names, (member_id, _, _) => member_id == tx.user_id)
    tx.guard_rule(
      "only a manager can set someone else's name",
      only_own_name or tx.role >= Role.manager.rank(),
    )

    is_unchanged = kinds.all_changes(before.kinds, (_, _, _) => false)
      and releases.all_changes(before.releases, (_, _, _) => false)
      and history.all_changes(before.history, (_, _, _) => false)
    kept_read_only =
      tx.keeps_rule("a viewer changes nothing", is_unchanged or tx.role >= Role.developer.rank())
    proved require kept_read_only

    // Changing it would change what frozen releases count as saying.
    since_is_fixed = kinds.all_changes(
      before.kinds,
      (_, old_kind, new_kind) => match (old_kind, new_kind) {
        (some(was), some(now)) => was.since == now.since
        else => true
      },
    )
    kept_since = tx.keeps_rule("the version that first keeps a kind never changes", since_is_fixed)
    proved require kept_since

    only_drafts_change = releases.all_old_rows(before.releases, release => release.approval is none)
    kept_frozen =
      tx.keeps_rule("an approved release is never changed or deleted", only_drafts_change)
    proved require kept_frozen

    frozen_kinds_stay = kinds.all_changes(before.kinds, (id, old_kind, new_kind) => {
      old_kind is none
        or old_kind?.name == new_kind?.name
        or not before.register().is_kind_frozen(id)
    })

    kept_kinds =
      tx.keeps_rule("an approved release's kinds are never renamed or removed", frozen_kinds_stay)
    proved require kept_kinds

    by_right_role = releases.all_new_values(
      before.releases,
      release => release.approval,
      approval => match approval {
        none => true
        some(given) if given.way_back is none =>
          tx.role >= Role.manager.rank() and not given.note.is_blank()
        some(_) => tx.role >= Role.deputy.rank()
      },
    )
    kept_roles = tx.keeps_rule(
      "approving takes a deputy, or with no way back a manager and a reason",
      by_right_role,
    )
    proved require kept_roles

    approvals_are_true = releases.all_changes(before.releases, (_, old_release, new_release) => {
      approval = new_release?.approval else return true
      draft = old_release else return false
      new_release == Release { ..draft, approval } and is_true_record(approval, before, draft, tx)
    })

    kept_true = tx.keeps_rule("an approval is a true record of the draft", approvals_are_true)
    proved require kept_true

    is_recorded = kinds.all_changes(
      before.kinds,
      (id, _, _) => history.count_under(id) > before.history.count_under(id),
    )
      and releases.all_changes(
        before.releases,
        (id, _, _) => history.count_under(id) > before.history.count_under(id),
      )
      and history.all_new_values(
        before.history,
        event => (event.author_id, event.author_name),
        author => author == (tx.user_id, before.name_of(tx.user_id)),
      )
    kept_recorded =
      tx.keeps_rule("every change is in the history, under its author's name", is_recorded)
    proved require kept_recorded

    kept_history = tx.keeps_rule(
      "the history is never rewritten",
      history.all_old_rows(before.history, _ => false),
    )
    proved require kept_history
  }

  // This is checked after every change, and also on the rows that a new build starts with.
  fn invariants(before: State, after: State, edit checks: saved_state.Checks) {
    State { kinds, releases, .. } = after

    names_listed = releases.all_new_values(
      before.releases,
      release => release.declarations,
      declarations => declarations.all((kind_id, declared) => after.lists(kind_id, declared)),
    )
    checks.guard_rule("a release only names formats that are listed", names_listed)

    stay_listed = kinds.all_changes(before.kinds, (kind_id, _, _) => {
      releases.all().values().all(release => {
        declared = release.declarations.get(kind_id) else return true
        after.lists(kind_id, declared)
      })
    })

    checks.guard_rule("a format that a release names stays listed", stay_listed)
  }
}

fn is_true_record(approval: Approval, before: State, draft: Release, tx: Tx) -> Bool {
  approval.approver_id == tx.user_id
    and approval.approver_name == before.name_of(tx.user_id)
    and approval.at == tx.now
    and approval.way_back == review.way_back(before.register(), draft)
    and approval.kind_ids == before.kinds.all().keys()
}

fn State.lists(self, kind_id: Str, declared: Declaration) -> Bool {
  @kinds.get(kind_id) is some(kind) and kind.unlisted_format(declared) is none
}
