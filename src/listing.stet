// Listing, editing and removing kinds of data.
part of state

pub fn State.kind(self, _editor: Editor, id: Str) -> Kind {
  @kinds.get(id) else fail calls.not_found("That kind of data has been removed.")
}

pub fn State.add_kind(edit self, _editor: Editor, id: Str, take kind: Kind) {
  @check_name_is_free(id, kind.name)
  @kinds.insert(id, kind)
}

pub fn State.save_kind(edit self, _editor: Editor, id: Str, take kind: Kind) {
  if @kinds.get(id)?.name != kind.name {
    @check_name_is_free(id, kind.name)
    @check_kind_is_not_frozen(id)
  }

  for release in @releases.all().values() {
    if release.declarations.get(id) is some(declared)
        and kind.unlisted_format(declared) is some(name) {
      fail calls.invalid("Release {release.version} names {name}, so it has to stay listed.")
    }
  }

  for proposed in @corrections.all().values() {
    if proposed.kind_id == id
        and proposed.is_standing()
        and kind.unlisted_format(proposed.declaration) is some(name) {
      fail calls.invalid("A correction names {name}, so it has to stay listed.")
    }
  }

  @kinds.put(id, kind)
}

pub fn State.remove_kind(edit self, editor: Editor, id: Str) {
  claim if succeeds {
    @has_same_approvals(old self) and @has_same_declarations(old self)
  }

  claim if succeeds and (old self).names_only_listed_formats() { @names_only_listed_formats() }

  @check_kind_is_not_frozen(id)
  if @corrections.all().values().any(it => it.kind_id == id and it.is_standing()) {
    fail calls.invalid(refusals.kind_is_corrected)
  }

  kind = @kind(editor, id)
  saved = @releases.all().values()
  if saved.first_where(it => {
    it.declarations.get(id) is some(entry) and (it.is_approved() or not it.is_silence(kind, entry))
  }) is some(release) {
    fail calls.invalid(refusals.kind_is_declared(release))
  }

  if not editor.may.remove_any_kind and not @has_listed(editor.id, id) {
    fail calls.forbidden(refusals.kind_is_someone_elses(kind))
  }

  @forget_kind_in_drafts(id)
  @kinds.remove(id)
}

// Any entry that's left by now is only silence, so this isn't an edit to those drafts.
fn State.forget_kind_in_drafts(edit self, kind_id: Str) {
  claim identical(self, State { ..old self, releases: @releases })
  claim every key: Text {
    has_at_most_lost(@releases.row(key), (old self).releases.row(key), kind_id)
      and @releases.row(key)?.declarations.get(kind_id) is none
  }

  ids = @releases.all().keys()
  for done, id in ids {
    invariant identical(self, State { ..old self, releases: @releases })
    invariant every key: Text {
      has_at_most_lost(@releases.row(key), (old self).releases.row(key), kind_id)
    }

    invariant every key in ids[..done] { @releases.row(key)?.declarations.get(kind_id) is none }

    var draft = @releases.get(id) else continue
    if draft.declarations.swap_remove(kind_id) is not none { @releases.put(id, draft) }
  }
}

fn State.check_kind_is_not_frozen(self, id: Str) {
  if @kinds.get(id) is some(kind) and @register().is_kind_frozen(id) {
    fail calls.invalid(refusals.kind_is_frozen(kind))
  }
}

fn State.check_name_is_free(self, id: Str, name: Str) {
  others = @kinds.all().values().filter(kind => kind.id != id)
  check_is_distinct(name, others.map(kind => Text(kind.name)))
}

// ## What it means to forget a kind

spec fn has_at_most_lost(now_row: Release?, old_row: Release?, kind_id: Str) -> Bool {
  (some(now), some(was)) = (now_row, old_row) else return now_row is none and old_row is none
  identical(now, was)
    or (was.declarations.has(kind_id)
      and not now.declarations.has(kind_id)
      and identical(now, Release { ..was, declarations: now.declarations })
      and every other: Text {
        other == kind_id or now.declarations.get(other) == was.declarations.get(other)
      })
}
