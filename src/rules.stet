// The rules that every change has to follow, whichever mutation makes it. If one is broken, nothing
// is saved. Each `proved require` has `stet prove` show that no mutation can break that rule.
//
// `rules` lists them under headings, and the functions that test them follow under the same ones.
part of state

pub State is saved_state.Stored {
  keeps_members = true
  keeps_jobs = true
  staff_role = Role.manager.rank()  // An export that takes `Staff` is only for managers.

  fn rules(before: State, after: State, edit tx: Tx) {
    // A new table won't compile until it's listed here, so that it isn't left without a rule.
    State {
      names: _,
      inviters: _,
      kinds: _,
      releases: _,
      corrections: _,
      withdrawals: _,
      decision_count: _,
      history: _,
    } = after

    // ### People

    kept_names = tx.keeps_rule(
      "only a manager can set someone else's name",
      sets_only_own_name(before, after, tx.user_id) or tx.role >= Role.manager.rank(),
    )
    proved require kept_names

    tx.guard_rule(
      "nobody takes a name that looks like someone else's",
      new_names_are_distinct(before, after),
    )

    tx.guard_rule(
      "an invitation belongs to whoever sent it",
      sends_only_own_invitations(before, after, tx.user_id),
    )

    tx.guard_rule(
      "no invitation outlasts its sender's time as a manager",
      invitations_are_vouched_for(after, tx),
    )

    kept_read_only = tx.keeps_rule(
      "a viewer changes nothing",
      tx.role >= Role.developer.rank() or is_register_unchanged(before, after),
    )
    proved require kept_read_only

    // ### Kinds of data

    kept_since = tx.keeps_rule(
      "the version that first keeps a kind never changes",
      first_versions_stay(before, after),
    )
    proved require kept_since

    kept_kinds = tx.keeps_rule(
      "an approved release's kinds are never renamed or removed",
      frozen_kinds_stay(before, after),
    )
    proved require kept_kinds

    kept_listed = tx.keeps_rule(
      "only a manager or whoever listed a kind removes it",
      tx.role >= Role.manager.rank() or removes_only_own_kinds(before, after, tx.user_id),
    )
    proved require kept_listed

    kept_meaning = tx.keeps_rule(
      "an edit to a kind never changes what an approved release says",
      frozen_declarations_stay(before, after),
    )
    proved require kept_meaning

    // ### Approvals

    kept_frozen = tx.keeps_rule(
      "an approved release is never changed or deleted",
      after.releases.all_old_rows(before.releases, release => release.approval is none),
    )
    proved require kept_frozen

    kept_roles = tx.keeps_rule(
      "approving takes a deputy, or with no way back a manager and a reason",
      approvals_fit_rank(before, after, tx.role),
    )
    proved require kept_roles

    kept_final = tx.keeps_rule(
      "a final release is never approved on a way back to a prerelease",
      finals_go_back_to_finals(before, after),
    )
    proved require kept_final

    kept_true = tx.keeps_rule(
      "an approval is a true record of the draft",
      approvals_are_true(before, after, tx),
    )
    proved require kept_true

    kept_new_kinds = tx.keeps_rule(
      "only a manager's approval makes a kind permanent",
      tx.role >= Role.manager.rank() or freezes_no_new_kind(before, after),
    )
    proved require kept_new_kinds

    kept_doubts = tx.keeps_rule(
      "only a manager approves on a way back that an open correction covers",
      tx.role >= Role.manager.rank() or trusts_no_doubted_way_back(before, after),
    )
    proved require kept_doubts

    kept_apart = tx.keeps_rule(
      "no deputy approves a release that they added or changed",
      tx.role >= Role.manager.rank() or approves_no_own_work(before, after, tx.user_id),
    )
    proved require kept_apart

    // ### Corrections and withdrawals

    kept_decisions = tx.keeps_rule(
      "only a manager corrects, withdraws or reinstates a release",
      tx.role >= Role.manager.rank() or not has_decision(before, after),
    )
    proved require kept_decisions

    kept_count = tx.keeps_rule(
      "each decision puts every earlier review out of date",
      after.decision_count
        == before.decision_count + (if has_decision(before, after) { 1 } else { 0 }),
    )
    proved require kept_count

    kept_corrections = tx.keeps_rule(
      "a correction is never erased, edited or reopened",
      corrections_stay(before, after),
    )
    proved require kept_corrections

    kept_proposals = tx.keeps_rule(
      "a correction starts open and signed, and covers the approved releases in its range",
      proposals_are_true(before, after, tx),
    )
    proved require kept_proposals

    kept_closings = tx.keeps_rule(
      "a manager closes a correction, or its author takes it back, and that's signed",
      closings_are_allowed(before, after, tx),
    )
    proved require kept_closings

    kept_steps = tx.keeps_rule(
      "a withdrawal or a reinstatement is never erased or edited",
      withdrawal_steps_stay(before, after),
    )
    proved require kept_steps

    kept_true_steps = tx.keeps_rule(
      "an approved release is withdrawn and reinstated by turns, and each step is signed",
      withdrawal_steps_are_true(before, after, tx),
    )
    proved require kept_true_steps

    // ### The history

    kept_recorded = tx.keeps_rule(
      "every change is in the history, under its author's name",
      each_change_adds_a_line(before, after) and events_are_signed(before, after, tx),
    )
    proved require kept_recorded

    tx.guard_rule(
      "a save that leaves a draft saying the same isn't in the history",
      unchanged_drafts_gain_no_line(before, after),
    )

    kept_history = tx.keeps_rule(
      "the history is never rewritten",
      after.history.all_old_rows(before.history, _ => false),
    )
    proved require kept_history

    // ### Listed formats

    // The guards in `invariants` check this too, which covers rows that another build saved.
    if not tx.skips_proof {
      proved require if before.names_only_listed_formats() { after.names_only_listed_formats() }
    }
  }

  // This is checked after every change, and also on the rows that a new build starts with.
  fn invariants(before: State, after: State, edit checks: saved_state.Checks) {
    State { kinds, releases, corrections, .. } = after

    kept_ids = checks.keeps_rule(
      "a row's id is the key that it's saved under",
      ids_follow_keys(before, after),
    )
    proved require kept_ids

    names_listed = releases.all_new_values(
      before.releases,
      release => release.declarations,
      declarations => declarations.all((kind_id, declared) => after.lists(kind_id, declared)),
    )
    checks.guard_rule("a release only names formats that are listed", names_listed)

    stay_listed = kinds.all_changes(before.kinds, (kind_id, _, _) => {
      releases.all().values().all(release => {
        declared = release.declarations.get(kind_id) else return true
        after.lists(kind_id, declared)
      })
    })

    checks.guard_rule("a format that a release names stays listed", stay_listed)

    corrects_listed = corrections.all_changes(before.corrections, (_, _, now) => {
      proposed = now else return true
      after.lists_for(proposed)
    })
      and kinds.all_changes(
        before.kinds,
        (_, _, _) => corrections.all().values().all(it => after.lists_for(it)),
      )
    checks.guard_rule("what an open or accepted correction names is listed", corrects_listed)
  }
}

// A new row's id is its key, and an edit leaves that alone. This matters because a declaration is
// saved under its kind's key, but is looked up by the id in that kind's row.
fn ids_follow_keys(before: State, after: State) -> Bool {
  after.kinds.all_changes(
    before.kinds,
    (key, was, now) => now is none or now?.id == (was?.id else key),
  )
    and after.releases.all_changes(
      before.releases,
      (key, was, now) => now is none or now?.id == (was?.id else key),
    )
    and after.corrections.all_changes(
      before.corrections,
      (key, was, now) => now is none or now?.id == (was?.id else key),
    )
}

// ## People

fn sets_only_own_name(before: State, after: State, user_id: Str) -> Bool {
  after.names.all_changes(before.names, (member_id, _, _) => member_id == user_id)
}

// A name is all that the page shows of who made a change.
fn new_names_are_distinct(before: State, after: State) -> Bool {
  after.names.all_new_values(
    before.names,
    name => name,
    name => after.names.all().values().count(other => look_alike(name, other)) == 1,
  )
}

fn sends_only_own_invitations(before: State, after: State, user_id: Str) -> Bool {
  after.inviters.all_new_values(before.inviters, id => id, id => id == user_id)
}

// Roles aren't in a table of ours, so any change may be the one that takes a manager's away.
fn invitations_are_vouched_for(after: State, tx: Tx) -> Bool {
  after.inviters.all().keys().all(id => {
    tx.members.get(id)?.invited != true
      or (after.inviters.get(id) is some(inviter_id)
        and is_active_manager(tx.members.get(inviter_id)))
  })
}

fn is_active_manager(account: members.Member?) -> Bool {
  account is some(member) and member.role >= Role.manager.rank() and not member.disabled
}

fn is_register_unchanged(before: State, after: State) -> Bool {
  after.kinds.all_changes(before.kinds, (_, _, _) => false)
    and after.releases.all_changes(before.releases, (_, _, _) => false)
    and after.corrections.all_changes(before.corrections, (_, _, _) => false)
    and after.withdrawals.all_changes(before.withdrawals, (_, _, _) => false)
    and after.history.all_changes(before.history, (_, _, _) => false)
}

// ## Kinds of data

// Changing one would change what frozen releases count as saying.
fn first_versions_stay(before: State, after: State) -> Bool {
  after.kinds.all_changes(before.kinds, (_, old_kind, new_kind) => {
    (some(was), some(now)) = (old_kind, new_kind) else return true
    was.since == now.since
  })
}

fn frozen_kinds_stay(before: State, after: State) -> Bool {
  after.kinds.all_changes(before.kinds, (id, old_kind, new_kind) => {
    old_kind is none or old_kind?.name == new_kind?.name or not before.register().is_kind_frozen(id)
  })
}

fn removes_only_own_kinds(before: State, after: State, user_id: Str) -> Bool {
  after.kinds.all_changes(
    before.kinds,
    (id, _, now) => now is not none or before.has_listed(user_id, id),
  )
}

// This asks the releases, so it covers any field of a kind that their answers come to depend on.
fn frozen_declarations_stay(before: State, after: State) -> Bool {
  after.kinds.all_changes(before.kinds, (_, old_kind, new_kind) => {
    (some(was), some(now)) = (old_kind, new_kind) else return true
    before.releases.all().values().all(release => {
      release.approval is none or release.declaration(was) == release.declaration(now)
    })
  })
}

// ## Approvals

// This trusts the way back that an approval records, which `approvals_are_true` checks.
fn approvals_fit_rank(before: State, after: State, rank: Int) -> Bool {
  after.releases.all_new_values(
    before.releases,
    release => release.approval,
    approval => match approval {
      none => true
      some(given) if given.way_back is none =>
        rank >= Role.manager.rank() and not given.note.is_blank()
      some(_) => rank >= Role.deputy.rank()
    },
  )
}

fn approvals_are_true(before: State, after: State, tx: Tx) -> Bool {
  after.releases.all_changes(before.releases, (_, old_release, new_release) => {
    approval = new_release?.approval else return true
    (some(draft), some(approved)) = (old_release, new_release) else return false
    frozen = Release { ..draft, declarations: approved.declarations }
    approved == Release { ..frozen, approval }
      and (frozen.declarations == draft.declarations
        or has_only_caught_up(before.register(), draft, frozen))
      and after.decision_count == before.decision_count
      and is_true_record(approval, before, frozen, tx)
  })
}

// An approval changes what a draft says only by corrections that it's behind on.
fn has_only_caught_up(register: Register, draft: Release, frozen: Release) -> Bool {
  lags = lags_of(register, draft)
  register.kinds.all(kind => {
    entry = frozen.declarations.get(kind.id)
    entry == draft.declarations.get(kind.id)
      or lags.any(lag => lag.kind_id == kind.id and lag.entry() == entry)
  })
}

fn is_true_record(approval: Approval, before: State, draft: Release, tx: Tx) -> Bool {
  // This goes by the saved rows, and not by the search that the rule shares with the mutation.
  claim if result {
    review.is_newest_way_back(
      approval.way_back,
      draft,
      before.kinds.all().values(),
      before.counted_releases(),
      before.withdrawals.all().to_map(),
    )
  }

  // Nobody is sent back to a release that was pulled, or that's now known not to read their data.
  claim if result and approval.way_back is some(version) {
    before.is_sound_way_back(version, draft)
  }

  proof if approval.way_back is some(version) { way_back_is_sound(before, draft, version) }
  approval.approver_id == tx.user_id
    and approval.approver_name == before.name_of(tx.user_id)
    and approval.at == tx.now
    and approval.way_back == review.way_back(before.register(), draft)
    and approval.kind_ids == before.kinds.all().keys()
}

spec fn State.is_sound_way_back(self, version: Version, draft: Release) -> Bool {
  any saved in @releases.all().values() {
    saved.version == version
      and @withdrawals.row(saved.id)?.last()?.action != :withdraw
      and correction.is_known_to_open(
        saved,
        draft,
        @kinds.all().values(),
        @corrections.all().values(),
      )
  }
}

proof fn way_back_is_sound(db: State, draft: Release, version: Version) {
  claim if review.is_newest_way_back(
    version,
    draft,
    db.kinds.all().values(),
    db.counted_releases(),
    db.withdrawals.all().to_map(),
  ) {
    db.is_sound_way_back(version, draft)
  } by {
    spec (saved, counted) = (db.releases.all().values(), db.counted_releases())
    prove every id: Text {
      db.withdrawals.all().to_map().get(id) == db.withdrawals.row(id)
    }

    prove saved.size == counted.size
    prove every i in 0..saved.size {
      counted[i].version == saved[i].version and counted[i].id == saved[i].id
    }

    prove every i in 0..saved.size {
      if safety.is_safe_move(db.kinds.all().values(), draft, counted[i]) {
        correction.is_known_to_open(
          saved[i],
          draft,
          db.kinds.all().values(),
          db.corrections.all().values(),
        )
      }
    } by {
      correction.a_safe_move_is_known_to_open(
        counted[i],
        saved[i],
        draft,
        db.kinds.all().values(),
        db.corrections.all().values(),
      )
    }
  }
}

fn finals_go_back_to_finals(before: State, after: State) -> Bool {
  after.releases.all_changes(before.releases, (_, _, now) => {
    release = now else return true
    way_back = release.approval?.way_back else return true
    versions.is_final(way_back) or not versions.is_final(release.version)
  })
}

fn freezes_no_new_kind(before: State, after: State) -> Bool {
  after.releases.all_new_values(
    before.releases,
    release => release.approval,
    approval => {
      given = approval else return true
      register = before.register()
      after.kinds.all()
        .values()
        .all(kind => register.is_kind_frozen(kind.id) or not given.kind_ids.has(kind.id))
    },
  )
}

fn trusts_no_doubted_way_back(before: State, after: State) -> Bool {
  after.releases.all_new_values(
    before.releases,
    release => release.approval,
    approval => {
      given = approval else return true
      review.doubts_about(before.register(), given.way_back).is_empty()
    },
  )
}

fn approves_no_own_work(before: State, after: State, user_id: Str) -> Bool {
  after.releases.all_changes(before.releases, (id, was, now) => {
    now?.approval is none
      or (not before.has_worked_on(user_id, id) and now?.declarations == was?.declarations)
  })
}

// ## Corrections and withdrawals

fn has_decision(before: State, after: State) -> Bool {
  not after.withdrawals.all_changes(before.withdrawals, (_, _, _) => false)
    or not after.corrections.all_changes(
      before.corrections,
      (_, _, now) => now?.status is not some(:accepted(_)),
    )
}

fn corrections_stay(before: State, after: State) -> Bool {
  after.corrections.all_changes(before.corrections, (_, old_correction, new_correction) => {
    was = old_correction else return true
    now = new_correction else return false
    was.status is :open and now == Correction { ..was, status: now.status }
  })
}

fn proposals_are_true(before: State, after: State, tx: Tx) -> Bool {
  after.corrections.all_changes(before.corrections, (_, was, now) => {
    (none, some(proposed)) = (was, now) else return true
    covered = approved_between(before.register().releases, proposed.first, proposed.last)
    proposed.status is :open
      and proposed.signature == before.signature(tx)
      and proposed.release_ids == Set.of(covered.map(release => copy release.id))
  })
}

fn closings_are_allowed(before: State, after: State, tx: Tx) -> Bool {
  after.corrections.all_changes(before.corrections, (_, _, now) => {
    closed = now else return true
    match closed.status {
      :open => true
      // A decision raises the count, so the correction that was accepted last has the highest
      // number.
      :accepted(acceptance) => acceptance
        == Acceptance { number: after.decision_count, signature: before.signature(tx) }
      :rejected(rejection) =>
        tx.role >= Role.manager.rank() and rejection.signature == before.signature(tx)
      :taken_back(signature) =>
        closed.signature.author_id == tx.user_id and signature == before.signature(tx)
    }
  })
}

fn withdrawal_steps_stay(before: State, after: State) -> Bool {
  after.withdrawals.all_changes(before.withdrawals, (_, old_steps, new_steps) => {
    was = old_steps else return true
    new_steps is some(now) and now.size >= was.size and now[..was.size] == was
  })
}

fn withdrawal_steps_are_true(before: State, after: State, tx: Tx) -> Bool {
  after.withdrawals.all_changes(before.withdrawals, (id, was, now) => {
    steps = now else return false
    step = steps.last() else return false
    steps.size == (was?.size else 0) + 1
      and step.action != (was?.last()?.action else :reinstate)
      and step.signature == before.signature(tx)
      and before.releases.get(id)?.approval is not none
  })
}

// ## The history

fn each_change_adds_a_line(before: State, after: State) -> Bool {
  after.kinds.all_changes(before.kinds, (id, _, _) => has_new_event(before, after, id))
    and after.releases.all_changes(
      before.releases,
      (id, was, now) => has_new_event(before, after, id)
        or only_follows_removal(before, after, was, now),
    )
    and after.corrections.all_changes(
      before.corrections,
      (id, _, _) => has_new_event(before, after, id),
    )
    and after.withdrawals.all_changes(
      before.withdrawals,
      (id, _, _) => has_new_event(before, after, id),
    )
}

// Whether a release has only lost entries that said no more than silence, about kinds that this
// change removes. Each of those has a line of its own.
fn only_follows_removal(before: State, after: State, old_row: Release?, new_row: Release?) -> Bool {
  (some(was), some(now)) = (old_row, new_row) else return false
  now == Release { ..was, declarations: now.declarations }
    and now.declarations.all((kind_id, declared) => was.declarations.get(kind_id) == declared)
    and was.declarations.all((kind_id, declared) => {
      now.declarations.has(kind_id)
        or (not after.kinds.has(kind_id)
          and before.kinds.get(kind_id) is some(kind)
          and declared == was.undeclared(kind))
    })
}

// A line makes the draft its author's work, which bars a deputy from approving it.
fn unchanged_drafts_gain_no_line(before: State, after: State) -> Bool {
  after.history.all_changes(before.history, ((id, _), _, _) => {
    (some(was), some(now)) = (before.releases.get(id), after.releases.get(id)) else return true
    was.is_approved()
      or now != Release { ..was, declarations: now.declarations }
      or after.kinds.all().values().any(kind => now.declaration(kind) != was.declaration(kind))
  })
}

fn has_new_event(before: State, after: State, subject_id: Text) -> Bool {
  after.history.count_under(subject_id) > before.history.count_under(subject_id)
}

fn events_are_signed(before: State, after: State, tx: Tx) -> Bool {
  after.history.all_new_values(
    before.history,
    event => (event.author_id, event.author_name),
    author => author == (tx.user_id, before.name_of(tx.user_id)),
  )
}

// ## Listed formats

fn State.lists(self, kind_id: Str, declared: Declaration) -> Bool {
  @kinds.get(kind_id) is some(kind) and kind.unlisted_format(declared) is none
}

// A copy takes its formats from corrections too, so neither half stays true by itself.
spec fn State.names_only_listed_formats(self) -> Bool {
  @declares_only_listed_formats() and @corrects_only_listed_formats()
}

spec fn State.declares_only_listed_formats(self) -> Bool {
  every id: Text {
    if @releases.row(id) is some(release) {
      every kind_id, declared in release.declarations {
        @kinds.row(kind_id) is some(kind) and kind.lists_all_of(declared)
      }
    }
  }
}

fn State.lists_for(self, proposed: Correction) -> Bool {
  not proposed.is_standing() or @lists(proposed.kind_id, proposed.declaration)
}

spec fn State.corrects_only_listed_formats(self) -> Bool {
  every id: Text {
    if @corrections.row(id) is some(proposed)
        and proposed.status is not :rejected(_) | :taken_back(_) {
      @kinds.row(proposed.kind_id) is some(kind) and kind.lists_all_of(proposed.declaration)
    }
  }
}

pub proof fn new_state_names_only_listed_formats() { claim State {}.names_only_listed_formats() }
