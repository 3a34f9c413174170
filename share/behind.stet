// Where a draft still says what the release before it has been corrected out of saying.
import ./register { Declaration, Kind, Name, Register, Release }
import ./versions { Version }

// A draft is behind on one kind of data. It `says` what the release `version` once counted as
// saying, and `counts` is what that counts as saying now.
pub data Lag { key kind_id: Text, kind_name: Name, version: Version, says: Declaration, counts: Declaration }

// Each kind that the release is behind on, in the register's order. An approved one has none.
pub fn lags_of(register: Register, draft: Release) -> List<Lag> {
  if draft.is_approved() { return [] }

  source = compared_with(register, draft) else return []
  register.kinds.filter_map(kind => {
    (says, counts) = (draft.declaration(kind), source.declaration(kind))
    if says == counts or not has_counted(register, source, kind, says) { return none }
    Lag { kind_id: kind.id, kind_name: kind.name, version: source.version, says, counts }
  })
}

// Unlike a way back, this may be withdrawn or a prerelease, since drafts are copied from those too.
fn compared_with(register: Register, draft: Release) -> Release? {
  register.releases.first_where(
    it => it.is_approved() and versions.is_older(it.version, draft.version)
  )
}

// Every correction counts from its acceptance until the next one's.
fn has_counted(register: Register, release: Release, kind: Kind, said: Declaration) -> Bool {
  register.frozen_declaration(release, kind) == said
    or register.corrections.any(
      it => it.kind_id == kind.id and it.number_for(release) is not none and it.declaration == said
    )
}

// Returns the draft with the chosen corrections. An approver's dialog shows this, and the server
// saves it.
pub fn caught_up(take draft: Release, kinds: [Kind], chosen: [Lag]) -> Release {
  for kind in kinds {
    lag = chosen.first_where(it => it.kind_id == kind.id) else continue

    // As with any edit, what silence would say gets no entry.
    if lag.counts == draft.undeclared(kind) {
      _ = draft.declarations.swap_remove(kind.id)
    } else {
      draft.declarations[kind.id] = lag.counts
    }
  }

  draft
}
