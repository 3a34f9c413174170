// Where a draft still says what the release before it has been corrected out of saying.
import ./register { Declaration, Kind, Name, Register, Release }
import ./versions { Version }

// A draft is behind on one kind of data. It `says` what the release `source` once counted as
// saying, and `counts` is what that counts as saying now.
pub data Lag { kind_name: Name, source: Version, says: Declaration, counts: Declaration }

// By the kind's id.
pub type Lags = Map<Text, Lag>

// Each kind that the release is behind on, in the register's order. An approved one has none.
pub fn lags_of(register: Register, draft: Release) -> Lags {
  var found: Lags = Map()
  if draft.is_approved() { return found }

  source = compared_with(register, draft) else return found
  for kind in register.kinds {
    (says, counts) = (draft.declaration(kind), source.declaration(kind))
    if says != counts and has_counted(register, source, kind, says) {
      found[kind.id] = Lag { kind_name: kind.name, source: source.version, says, counts }
    }
  }

  found
}

// Unlike a way back, this may be withdrawn or a prerelease, since drafts are copied from those too.
fn compared_with(register: Register, draft: Release) -> Release? {
  register.releases.first_where(
    it => it.is_approved() and versions.is_older(it.version, draft.version)
  )
}

// Every correction counts from its acceptance until the next one's.
fn has_counted(register: Register, release: Release, kind: Kind, said: Declaration) -> Bool {
  register.frozen_declaration(release, kind) == said
    or register.corrections.any(
      it => it.kind_id == kind.id and it.number_for(release) is not none and it.declaration == said
    )
}

// Returns the draft with the chosen corrections. An approver's dialog shows this, and the server
// saves it.
pub fn caught_up(take draft: Release, kinds: [Kind], chosen: Lags) -> Release {
  for kind in kinds {
    lag = chosen.get(kind.id) else continue

    // As with any edit, what silence would say gets no entry.
    if lag.counts == draft.undeclared(kind) {
      _ = draft.declarations.swap_remove(kind.id)
    } else {
      draft.declarations[kind.id] = lag.counts
    }
  }

  draft
}
