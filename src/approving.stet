// Who may approve which release.
part of state

// `seen` comes from the browser, so it's only compared. The saved rows decide the way back.
pub fn State.approve(
  edit self,
  edit tx: Tx,
  id: Str,
  seen: Seen<Review>,
  note: Remark,
  ticked: [Lag],
) {
  // Nobody approves a release whose declarations or way back aren't the ones that they saw.
  claim if succeeds { (old self).is_as_reviewed(id, seen.value, ticked) }
  claim if succeeds { @has_used_just(old self, id, ticked) }
  claim if succeeds {
    @history.count_in(:under(id)) > (old self).history.count_in(:under(id))
  }

  // It freezes just the release that they reviewed, and records the way back that they saw.
  claim if succeeds {
    @releases.differs_only_at(old @releases, id)
      and @releases.row(id) is some(frozen)
      and seen.value.describes(frozen, @kinds.all().values())
      and frozen.approval is some(given)
      and given.way_back == seen.value.way_back
      and given.note == note
  }

  // The rules would all hold if every approval were refused, so this claims just when one passes.
  claim succeeds
    == (old @releases.row(id) is some(release)
      and release.approval is none
      and (every lag in ticked { lags_of((old self).register(), release).has(lag) })
      and seen.value == Review.of((old self).register(), caught_up(release, ticked))
      and may_approve(old tx.role, seen.value, note)
      and (old tx.role >= Role.manager.rank()
        or ((old self).register().new_kinds().is_empty()
          and review.doubts_about((old self).register(), seen.value.way_back).is_empty()
          and ticked.is_empty()
          and not (old self).has_worked_on(old tx.user_id, id))))

  if not permissions(tx.role).approve_with_way_back {
    fail calls.forbidden("Only a manager or a deputy can approve a release.")
  }

  approver = editor(tx)
  saved = @draft(approver, id)
  register = @register()
  draft = @catch_up(register, saved, ticked)
  current = Review.of(register, draft)
  seen.check_unchanged(current, message: refusals.out_of_date)
  check_approval(tx.role, current, note)

  new_kinds = register.new_kinds()
  if not new_kinds.is_empty() and not approver.may.approve_with_new_kinds {
    fail calls.forbidden(refusals.needs_a_manager(new_kinds))
  }

  if not approver.may.approve_with_doubts
      and not review.doubts_about(register, current.way_back).is_empty() {
    fail calls.forbidden(refusals.way_back_in_doubt)
  }

  // Using a correction is a change to the draft, like any other edit.
  if not approver.may.approve_own_work
      and (not ticked.is_empty() or @has_worked_on(tx.user_id, id)) {
    fail calls.forbidden(refusals.needs_someone_else(draft))
  }

  approval = Approval {
    approver_id: tx.user_id,
    approver_name: @name_of(tx.user_id),
    at: tx.now,
    way_back: current.way_back,
    note,
    kind_ids: @kinds.all().keys(),
  }

  @record_edits(approver, edit tx, id, draft, ticked)
  @releases.put(id, Release { ..draft, approval })
  @record(approver, edit tx, id, "approved {draft.version} with {approval.terms()}")
}

fn State.record_edits(
  edit self,
  editor: Editor,
  edit tx: Tx,
  id: Text,
  draft: Release,
  used: [Lag],
) {
  for lag in used {
    invariant identical(self, State { ..old self, history: @history })
    invariant @history.count_in(:under(id)) >= (old self).history.count_in(:under(id))
    invariant every key: (Text, Text) {
      @history.row(key) == (old self).history.row(key)
        or ((old self).history.row(key) is none
          and @history.row(key) is some(event)
          and event.author_id == editor.id
          and event.author_name == (old self).name_of(editor.id))
    }

    @record(editor, edit tx, id, describe_edit(draft, lag.kind_name, lag.counts))
  }
}

spec fn State.is_as_reviewed(self, id: Str, seen: Review, ticked: [Lag]) -> Bool {
  saved = @releases.row(id) else return false
  draft = caught_up(saved, ticked)
  kinds = @kinds.all().values()
  seen.describes(draft, kinds)
    and seen.decision_count == @decision_count
    and review.is_newest_way_back(
      seen.way_back,
      draft,
      kinds,
      @counted_releases(),
      @withdrawals.all().to_map(),
    )
}

// Whether just that release has changed, and as it was reviewed.
pub spec fn State.has_approved_as_seen(
  self,
  before: State,
  id: Str,
  seen: Review,
  ticked: [Lag],
) -> Bool {
  opaque

  before.is_as_reviewed(id, seen, ticked) and @releases.differs_only_at(before.releases, id)
}

pub spec fn State.has_same_approvals(self, other: State) -> Bool {
  every id: Text {
    @releases.row(id)?.approval == other.releases.row(id)?.approval
  }
}

spec fn may_approve(rank: Int, seen: Review, note: Str) -> Bool {
  seen.declarations.size > 0
    and if seen.way_back is none {
      rank >= Role.manager.rank() and not note.is_blank()
    } else {
      rank >= Role.deputy.rank()
    }
}

fn check_approval(rank: Int, current: Review, note: Str) {
  claim succeeds
    == (current.declarations.size > 0
      and if current.way_back is none {
        rank >= Role.manager.rank() and not note.is_blank()
      } else {
        true
      })

  // With no kinds of data, every move would be safe.
  if current.declarations.is_empty() {
    fail calls.invalid("List the app's kinds of data before you approve a release.")
  }

  if current.way_back is not none { return }
  if not permissions(rank).approve_with_no_way_back {
    fail calls.forbidden("{current.version} has no way back, so only a manager can approve it.")
  }

  if note.is_blank() {
    fail calls.invalid("Say why it should ship with no way back.", field: "note")
  }
}
