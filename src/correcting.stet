// Who may propose a correction, and close one without accepting it.
part of state

// Returns the correction's id. The declaration has to be in its kind's order, to be compared.
pub fn State.propose(
  edit self,
  editor: Editor,
  edit tx: Tx,
  first: Release,
  last: Release,
  kind_id: Str,
  declaration: Declaration,
  reason: Reason,
) -> Text {
  claim if succeeds { @has_same_acceptances(old self) }

  for end in [first, last] {
    if not end.is_approved() {
      fail calls.invalid("{end.version} is still a draft, so edit it instead.")
    }
  }

  if versions.is_older(last.version, first.version) {
    fail calls.invalid("{last.version} is older than {first.version}. Start with the older one.")
  }

  kind = @kind(editor, kind_id)
  covered = approved_between(@register().releases, first.version, last.version)
  if covered.all(release => release.declaration(kind) == declaration) {
    fail calls.invalid("That's what already counts, so it would change nothing.")
  }

  id = tx.new_id()
  proposed = Correction {
    id,
    first: first.version,
    last: last.version,
    release_ids: Set.of(covered.map(release => copy release.id)),
    kind_id,
    kind_name: kind.name,
    declaration,
    reason,
    signature: @signature(tx),
  }

  @corrections.insert(id, proposed)
  @record(editor, edit tx, id, "proposed a {@describe(proposed)}: {reason}")
  id
}

pub fn State.reject(edit self, edit tx: Tx, id: Str, reason: Reason) {
  claim if succeeds { @has_same_acceptances(old self) }

  if not permissions(tx.role).decide {
    fail calls.forbidden("Only a manager can reject a correction.")
  }

  manager = editor(tx)
  proposed = @open_correction(id)
  rejection = Rejection { reason, signature: @signature(tx) }
  @corrections.put(id, Correction { ..proposed, status: :rejected(rejection) })
  @record(manager, edit tx, id, "rejected the {@describe(proposed)}: {reason}")
}

pub fn State.take_back(edit self, edit tx: Tx, id: Str) {
  claim if succeeds { @has_same_acceptances(old self) }

  author = editor(tx)
  proposed = @open_correction(id)
  if proposed.signature.author_id != author.id {
    fail calls.forbidden("Only whoever proposed a correction can take it back.")
  }

  @corrections.put(id, Correction { ..proposed, status: :taken_back(@signature(tx)) })
  @record(author, edit tx, id, "took back the {@describe(proposed)}")
}

fn State.open_correction(self, id: Str) -> Correction {
  found = @corrections.get(id) else fail calls.not_found("There's no such correction.")
  if found.status is not :open { fail calls.invalid(found.already_closed()) }

  found
}
