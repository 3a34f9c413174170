// Who may approve which release.
part of state

// `seen` comes from the browser, so it's only compared. The saved rows decide the way back.
pub fn State.approve(edit self, edit tx: Tx, id: Str, seen: Seen<Review>, note: Remark) {
  if not permissions(tx.role).approve_with_way_back {
    fail calls.forbidden("Only a manager or a deputy can approve a release.")
  }

  approver = editor(tx)
  draft = @draft(approver, id)
  current = Review.of(@register(), draft)
  seen.check_unchanged(
    current,
    message: "The register has changed since you reviewed this release. Look again before you approve it.",
  )
  check_approval(tx.role, current, note)

  approval = Approval {
    approver_id: tx.user_id,
    approver_name: @name_of(tx.user_id),
    at: tx.now,
    way_back: current.way_back,
    note,
    kind_ids: @kinds.all().keys(),
  }

  @releases.put(id, Release { ..draft, approval })
  @record(approver, edit tx, id, "approved {draft.version} with {approval.terms()}")
}

// The rules would all hold if every approval were refused, so this claims just when one passes.
fn check_approval(rank: Int, current: Review, note: Str) {
  claim succeeds
    == (current.declarations.size > 0
      and if current.way_back is none {
        rank >= Role.manager.rank() and not note.is_blank()
      } else {
        true
      })

  // With no kinds of data, every move would be safe.
  if current.declarations.is_empty() {
    fail calls.invalid("List the app's kinds of data before you approve a release.")
  }

  if current.way_back is not none { return }
  if not permissions(rank).approve_with_no_way_back {
    fail calls.forbidden("{current.version} has no way back, so only a manager can approve it.")
  }

  if note.is_blank() {
    fail calls.invalid("Say why it should ship with no way back.", field: "note")
  }
}
