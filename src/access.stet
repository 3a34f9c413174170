// Who may see and do what. Queries and mutations reach the register only through these functions,
// and don't test the caller themselves.
part of state

// The page is sent this, so that it offers only what the server would allow.
pub data Permissions {
  edit_register: Bool,
  approve_with_way_back: Bool,
  approve_with_no_way_back: Bool,
  approve_with_new_kinds: Bool,
  approve_with_doubts: Bool,
  approve_own_work: Bool,
  remove_any_kind: Bool,
  decide: Bool,
  manage_people: Bool,
}

pub fn permissions(rank: Int) -> Permissions {
  Permissions {
    edit_register: rank >= Role.developer.rank(),
    approve_with_way_back: rank >= Role.deputy.rank(),
    approve_with_no_way_back: rank >= Role.manager.rank(),
    approve_with_new_kinds: rank >= Role.manager.rank(),
    approve_with_doubts: rank >= Role.manager.rank(),
    approve_own_work: rank >= Role.manager.rank(),
    remove_any_kind: rank >= Role.manager.rank(),
    decide: rank >= Role.manager.rank(),
    manage_people: rank >= Role.manager.rank(),
  }
}

// ## Reading
// Everyone who can sign in is on the team, so a User is all that it takes.

pub fn State.register_for(self, _user: User) -> Register { @register() }

pub fn State.history_for(
  self,
  _user: User,
) -> read store.Table<(Text, Text), Event, store.InMemory, EventIndexes> {
  from self

  @history
}

// The ids of the corrections that cover this release, or are about this kind of data.
pub fn State.corrections_about(self, _user: User, subject_id: Str) -> List<Text> {
  @corrections.all()
    .values()
    .filter_map(it => if it.kind_id == subject_id or it.release_ids.has(subject_id) {
      copy it.id
    } else {
      none
    })
}

// The drafts that someone has added or changed, the releases that they approved, the kinds that
// they listed, and the corrections that they proposed.
pub data OwnWork {
  draft_ids: List<Text>,
  approved_ids: List<Text>,
  kind_ids: List<Text>,
  correction_ids: List<Text>,
}

pub fn State.own_work(self, user: User, register: Register) -> OwnWork {
  draft_ids = register.releases.filter_map(it => if it.is_approved() { none } else { copy it.id })
  OwnWork {
    draft_ids: draft_ids.filter(id => @has_worked_on(user.id, id)),
    approved_ids: register.releases.filter_map(it => if it.approval?.approver_id == user.id {
      copy it.id
    } else {
      none
    }),
    kind_ids: @kinds.all().keys().filter(id => @has_listed(user.id, id)),
    correction_ids: register.corrections.filter_map(it => if it.signature.author_id == user.id {
      copy it.id
    } else {
      none
    }),
  }
}

// ## Editing

// A caller who may edit the register. Only `editor` makes one, so a mutation can't skip the check.
pub check Editor { id: Text, may: Permissions }

pub fn editor(tx: Tx) -> Editor {
  may = permissions(tx.role)
  if not may.edit_register {
    fail calls.forbidden(
      "Viewers can't change the register. Ask a manager to make you a developer."
    )
  }

  Editor { id: tx.user_id, may }
}

// Every change to a kind, a release or a correction has to call this with its id.
pub fn State.record(edit self, editor: Editor, edit tx: Tx, subject_id: Str, text: Str) {
  event = Event { author_id: editor.id, author_name: @name_of(editor.id), at: tx.now, text }
  @history.insert((subject_id, tx.new_id()), event)
}

// ## Kinds of data

pub fn State.kind(self, _editor: Editor, id: Str) -> Kind {
  @kinds.get(id) else fail calls.not_found("That kind of data has been removed.")
}

pub fn State.add_kind(edit self, _editor: Editor, id: Str, take kind: Kind) {
  @check_name_is_free(id, kind.name)
  @kinds.insert(id, kind)
}

pub fn State.save_kind(edit self, _editor: Editor, id: Str, take kind: Kind) {
  if @kinds.get(id)?.name != kind.name {
    @check_name_is_free(id, kind.name)
    @check_kind_is_not_frozen(id)
  }

  for release in @releases.all().values() {
    if release.declarations.get(id) is some(declared)
        and kind.unlisted_format(declared) is some(name) {
      fail calls.invalid("Release {release.version} names {name}, so it has to stay listed.")
    }
  }

  for proposed in @corrections.all().values() {
    if proposed.kind_id == id
        and proposed.is_standing()
        and kind.unlisted_format(proposed.declaration) is some(name) {
      fail calls.invalid("A correction names {name}, so it has to stay listed.")
    }
  }

  @kinds.put(id, kind)
}

pub fn State.remove_kind(edit self, editor: Editor, id: Str) {
  claim if succeeds {
    @has_same_approvals(old self) and @has_same_declarations(old self)
  }

  claim if succeeds and (old self).names_only_listed_formats() { @names_only_listed_formats() }

  @check_kind_is_not_frozen(id)
  if @corrections.all().values().any(it => it.kind_id == id and it.is_standing()) {
    fail calls.invalid(refusals.kind_is_corrected)
  }

  kind = @kind(editor, id)
  saved = @releases.all().values()
  if saved.first_where(it => {
    it.declarations.get(id) is some(entry) and (it.is_approved() or not it.is_silence(kind, entry))
  }) is some(release) {
    fail calls.invalid(refusals.kind_is_declared(release))
  }

  if not editor.may.remove_any_kind and not @has_listed(editor.id, id) {
    fail calls.forbidden(refusals.kind_is_someone_elses(kind))
  }

  @forget_kind_in_drafts(id)
  @kinds.remove(id)
}

// Any entry that's left by now is only silence, so this isn't an edit to those drafts.
fn State.forget_kind_in_drafts(edit self, kind_id: Str) {
  claim identical(self, State { ..old self, releases: @releases })
  claim every key: Text {
    has_at_most_lost(@releases.row(key), (old self).releases.row(key), kind_id)
      and @releases.row(key)?.declarations.get(kind_id) is none
  }

  ids = @releases.all().keys()
  for done, id in ids {
    invariant identical(self, State { ..old self, releases: @releases })
    invariant every key: Text {
      has_at_most_lost(@releases.row(key), (old self).releases.row(key), kind_id)
    }

    invariant every key in ids[..done] { @releases.row(key)?.declarations.get(kind_id) is none }

    var draft = @releases.get(id) else continue
    if draft.declarations.swap_remove(kind_id) is not none { @releases.put(id, draft) }
  }
}

spec fn has_at_most_lost(now_row: Release?, old_row: Release?, kind_id: Str) -> Bool {
  (some(now), some(was)) = (now_row, old_row) else return now_row is none and old_row is none
  identical(now, was)
    or (was.declarations.has(kind_id)
      and not now.declarations.has(kind_id)
      and identical(now, Release { ..was, declarations: now.declarations })
      and every other: Text {
        other == kind_id or now.declarations.get(other) == was.declarations.get(other)
      })
}

fn State.check_kind_is_not_frozen(self, id: Str) {
  if @kinds.get(id) is some(kind) and @register().is_kind_frozen(id) {
    fail calls.invalid(refusals.kind_is_frozen(kind))
  }
}

fn State.check_name_is_free(self, id: Str, name: Str) {
  others = @kinds.all().values().filter(kind => kind.id != id)
  check_is_distinct(name, others.map(kind => Text(kind.name)))
}

// ## Drafts

pub fn State.draft(self, _editor: Editor, id: Str) -> Release {
  release = @saved_release(id)
  if release.is_approved() {
    fail calls.invalid("Release {release.version} has been approved, so it's frozen.")
  }

  release
}

// Returns the release as it counts now.
pub fn State.release(self, _editor: Editor, id: Str) -> Release {
  claim if succeeds and @names_only_listed_formats() {
    every kind_id, declared in result.declarations {
      @kinds.row(kind_id) is some(kind) and kind.lists_all_of(declared)
    }
  }

  corrected(@saved_release(id), @corrections.all().values())
}

fn State.saved_release(self, id: Str) -> Release {
  @releases.get(id) else fail calls.not_found("That release has been deleted.")
}

// Neither of these can save an approval, so no mutation can go around `approve` and its review.
pub fn State.add_draft(edit self, _editor: Editor, id: Str, take draft: Release) {
  proved require draft.approval is none

  @check_version_is_free(id, draft.version)
  @releases.insert(id, draft)
}

pub fn State.save_draft(edit self, _editor: Editor, id: Str, take draft: Release) {
  proved require draft.approval is none

  @check_version_is_free(id, draft.version)
  @releases.put(id, draft)
}

pub fn State.use_correction(edit self, editor: Editor, edit tx: Tx, id: Str, shown: Lag) {
  claim if succeeds {
    @has_used_just(old self, id, [shown]) and @has_same_approvals(old self)
  }

  draft = @draft(editor, id)
  @save_draft(editor, id, @catch_up(@register(), draft, [copy shown]))
  @record(editor, edit tx, id, describe_edit(draft, shown.kind_name, shown.counts))
}

// Returns the draft with the chosen corrections. They come from the browser, so each has to be a
// warning that's still true.
fn State.catch_up(self, register: Register, draft: Release, chosen: [Lag]) -> Release {
  claim succeeds == (every lag in chosen { lags_of(register, draft).has(lag) })
  claim if succeeds { identical(result, caught_up(draft, chosen)) }
  claim if succeeds {
    every lag in chosen {
      any kind in register.kinds { lag.fits(draft, kind) }
    }
  }

  claim if succeeds { has_only_caught_up(register, draft, result) }
  claim if succeeds {
    every kind_id, declared in result.declarations {
      draft.declarations.get(kind_id) == declared
        or (@kinds.row(kind_id) is some(kind) and kind.lists_all_of(declared))
    }
  }

  current = lags_of(register, draft)
  if chosen.first_where(lag => not current.has(lag)) is some(stale) {
    fail calls.invalid(
      "{stale.kind_name} has changed since you saw that warning. Look again before you use a correction."
    ).with_code("changed_elsewhere")
  }

  if not chosen.all(lag => @lists(lag.kind_id, lag.counts)) {
    panic("what counts only names formats that are listed")
  }

  caught_up(draft, chosen)
}

pub fn describe_edit(draft: Release, kind_name: Str, declaration: Declaration) -> Text {
  "set {kind_name} in {draft.version} to {declaration.in_words()}"
}

// Whether just that draft has changed, and it has taken just the chosen corrections, none of which
// overwrote anything but what its warning was about.
pub spec fn State.has_used_just(self, before: State, id: Str, chosen: [Lag]) -> Bool {
  opaque

  (some(was), some(now)) = (before.releases.row(id), @releases.row(id)) else return false
  @releases.differs_only_at(before.releases, id)
    and behind.has_taken_just(now, was, chosen)
    and every lag in chosen {
      any kind in before.kinds.all().values() { lag.fits(was, kind) }
    }
}

// Whether each release that's in both has the same entries, apart from any that said no more than
// silence and has gone with its kind.
pub spec fn State.has_same_declarations(self, before: State) -> Bool {
  every id: Text {
    if @releases.row(id) is some(now) and before.releases.row(id) is some(was) {
      every kind_id: Text {
        now.declarations.get(kind_id) == was.declarations.get(kind_id)
          or (@kinds.row(kind_id) is none
            and not now.declarations.has(kind_id)
            and before.kinds.row(kind_id) is some(kind)
            and was.declarations.get(kind_id) == was.undeclared(kind))
      }
    }
  }
}

pub spec fn State.differs_only_in_declaration(self, other: State, id: Str, kind_id: Str) -> Bool {
  (some(was), some(now)) = (other.releases.row(id), @releases.row(id)) else return false
  @releases.differs_only_at(other.releases, id) and every other_id: Text {
    other_id == kind_id or now.declarations.get(other_id) == was.declarations.get(other_id)
  }
}

pub fn State.remove_draft(edit self, _editor: Editor, id: Str) { @releases.remove(id) }

pub spec fn State.says(self, release_id: Str, kind_id: Str, declaration: Declaration) -> Bool {
  @releases.row(release_id) is some(release)
    and @kinds.row(kind_id) is some(kind)
    and release.declaration(kind) == declaration
}

// Whether the release has no entry for the kind that says just what silence would.
pub spec fn State.stores_no_silence(self, release_id: Str, kind_id: Str) -> Bool {
  @releases.row(release_id) is some(release)
    and @kinds.row(kind_id) is some(kind)
    and release.declarations.get(kind_id) != release.undeclared(kind)
}

fn State.check_version_is_free(self, id: Str, version: Version) {
  if @releases.find(it => it.version, versions.key(version)) is some((other_id, other))
      and other_id != id {
    fail calls.invalid("There's already a release {other.version}.", field: "version")
  }
}
