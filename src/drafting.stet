// Adding, saving and deleting drafts.
part of state

pub fn State.draft(self, _editor: Editor, id: Str) -> Release {
  release = @saved_release(id)
  if release.is_approved() {
    fail calls.invalid("Release {release.version} has been approved, so it's frozen.")
  }

  release
}

// Returns the release as it counts now.
pub fn State.release(self, _editor: Editor, id: Str) -> Release {
  claim if succeeds and @names_only_listed_formats() {
    every kind_id, declared in result.declarations {
      @kinds.row(kind_id) is some(kind) and kind.lists_all_of(declared)
    }
  }

  corrected(@saved_release(id), @corrections.all().values())
}

fn State.saved_release(self, id: Str) -> Release {
  @releases.get(id) else fail calls.not_found("That release has been deleted.")
}

// Neither of these can save an approval, so no mutation can go around `approve` and its review.
pub fn State.add_draft(edit self, _editor: Editor, id: Str, take draft: Release) {
  proved require draft.approval is none

  @check_version_is_free(id, draft.version)
  @releases.insert(id, draft)
}

pub fn State.save_draft(edit self, _editor: Editor, id: Str, take draft: Release) {
  proved require draft.approval is none

  @check_version_is_free(id, draft.version)
  @releases.put(id, draft)
}

pub fn State.remove_draft(edit self, _editor: Editor, id: Str) { @releases.remove(id) }

fn State.check_version_is_free(self, id: Str, version: Version) {
  if @releases.find(it => it.version, versions.key(version)) is some((other_id, other))
      and other_id != id {
    fail calls.invalid("There's already a release {other.version}.", field: "version")
  }
}

// ## What it means to leave declarations alone

// Whether each release that's in both has the same entries, apart from any that said no more than
// silence and has gone with its kind.
pub spec fn State.has_same_declarations(self, before: State) -> Bool {
  every id: Text {
    if @releases.row(id) is some(now) and before.releases.row(id) is some(was) {
      every kind_id: Text {
        now.declarations.get(kind_id) == was.declarations.get(kind_id)
          or (@kinds.row(kind_id) is none
            and not now.declarations.has(kind_id)
            and before.kinds.row(kind_id) is some(kind)
            and was.declarations.get(kind_id) == was.undeclared(kind))
      }
    }
  }
}

pub spec fn State.differs_only_in_declaration(self, other: State, id: Str, kind_id: Str) -> Bool {
  (some(was), some(now)) = (other.releases.row(id), @releases.row(id)) else return false
  @releases.differs_only_at(other.releases, id) and every other_id: Text {
    other_id == kind_id or now.declarations.get(other_id) == was.declarations.get(other_id)
  }
}

pub spec fn State.says(self, release_id: Str, kind_id: Str, declaration: Declaration) -> Bool {
  @releases.row(release_id) is some(release)
    and @kinds.row(kind_id) is some(kind)
    and release.declaration(kind) == declaration
}

// Whether the release has no entry for the kind that says just what silence would.
pub spec fn State.stores_no_silence(self, release_id: Str, kind_id: Str) -> Bool {
  @releases.row(release_id) is some(release)
    and @kinds.row(kind_id) is some(kind)
    and release.declarations.get(kind_id) != release.undeclared(kind)
}
