// Where a draft still says what an earlier release has been corrected out of saying.
import ./register { Declaration, Kind, Name, Register, Release, is_newest_first }
import ./versions { Version }

// A draft is behind on one kind of data. It `says` what the release `version` once counted as
// saying, and `counts` is what that counts as saying now. `is_silence` is the draft's
// `Release.is_silence` for that.
pub data Lag {
  key kind_id: Text,
  kind_name: Name,
  version: Version,
  says: Declaration,
  counts: Declaration,
  is_silence: Bool,
}

// Each kind that the release is behind on, in the register's order. An approved one has none.
pub fn lags_of(register: Register, draft: Release) -> List<Lag> {
  claim if draft.approval is not none { result.is_empty() }

  // A mistake stays in view however many releases have been approved with its correction since.
  claim every kind in register.kinds {
    every older in register.releases {
      if draft.approval is none
          and is_newest_first(register.releases)
          and has_kept_mistake(register, draft, older, kind) {
        any lag in result {
          lag.fits(draft, kind) and lag.counts == older.declaration(kind)
        }
      }
    }
  }

  // There's no other warning, and each names the newest release that made the mistake.
  claim every lag in result {
    any kind in register.kinds {
      any older in register.releases {
        lag.describes(draft, older, kind) and is_last_to_have_said(register, draft, older, kind)
      }
    }
  }

  if draft.is_approved() { return [] }

  newest = newest_before(register, draft) else return []
  register.kinds.filter_map(kind => {
    source = try source_of_lag(register, draft, kind, newest.declaration(kind))
    Lag.between(draft, source, kind)
  })
}

// Goes back through the approved releases for as long as they say `counts`, and returns the first
// that once said what the draft does.
fn source_of_lag(register: Register, draft: Release, kind: Kind, counts: Declaration) -> Release? {
  claim if result is some(found) {
    register.releases.has(found)
      and is_last_to_have_said(register, draft, found, kind)
      and found.declaration(kind) == counts
  }

  claim every older in register.releases {
    if is_newest_first(register.releases)
        and has_kept_mistake(register, draft, older, kind)
        and older.declaration(kind) == counts {
      result is not none
    }
  }

  said = draft.declaration(kind)
  if said == counts { return none }

  // Comparing versions is the slow part, so it comes last.
  last = try register.releases.first_where(it => {
    it.is_approved()
      and (it.declaration(kind) != counts or has_counted(register, it, kind, said))
      and versions.is_older(it.version, draft.version)
  })

  if last.declaration(kind) == counts { last } else { none }
}

fn Lag.between(draft: Release, source: Release, kind: Kind) -> Lag {
  claim result.describes(draft, source, kind)

  counts = source.declaration(kind)
  Lag {
    kind_id: kind.id,
    kind_name: kind.name,
    version: source.version,
    says: draft.declaration(kind),
    counts,
    is_silence: draft.is_silence(kind, counts),
  }
}

// Unlike a way back, this may be withdrawn or a prerelease, since drafts are copied from those too.
fn newest_before(register: Register, draft: Release) -> Release? {
  claim if result is some(found) {
    register.releases.has(found) and is_approved_before(found, draft)
  }

  claim every other in register.releases {
    if is_approved_before(other, draft) and is_newest_first(register.releases) {
      result is some(found) and not versions.is_older(found.version, other.version)
    }
  }

  register.releases.first_where(
    it => it.is_approved() and versions.is_older(it.version, draft.version)
  )
}

// Every correction counts from its acceptance until the next one's.
fn has_counted(register: Register, release: Release, kind: Kind, said: Declaration) -> Bool {
  claim if release.approval is not none and said != release.declaration(kind) {
    result == once_said(register, release, kind, said)
  }

  register.frozen_declaration(release, kind) == said
    or register.corrections.any(
      it => it.kind_id == kind.id and it.number_for(release) is not none and it.declaration == said
    )
}

// Returns the draft with the chosen corrections. An approver's dialog shows this, and the server
// saves it.
pub fn caught_up(take draft: Release, chosen: [Lag]) -> Release {
  claim identical(result, Release { ..old draft, declarations: result.declarations })
  claim has_taken_just(result, old draft, chosen)
  claim if chosen.is_empty() { identical(result, old draft) }

  for done, lag in chosen {
    invariant identical(draft, Release { ..old draft, declarations: draft.declarations })
    invariant has_taken_just(draft, old draft, chosen[..done])
    invariant if done == 0 { identical(draft, old draft) }

    draft.declare(lag.kind_id, lag.counts, lag.is_silence)
  }

  draft
}

// ## What the claims and the store's rules go by

// The entry that using the correction has to leave. This checks `Release.declare`, so it mustn't
// call that.
pub fn Lag.entry(self) -> Declaration? {
  if @is_silence { none } else { @counts }
}

// Whether each chosen kind has what its warning showed, and every other is as it was.
pub spec fn has_taken_just(now: Release, was: Release, chosen: [Lag]) -> Bool {
  every kind_id: Text {
    if every lag in chosen { lag.kind_id != kind_id } {
      now.declarations.get(kind_id) == was.declarations.get(kind_id)
    } else {
      any lag in chosen {
        lag.kind_id == kind_id and now.declarations.get(kind_id) == lag.entry()
      }
    }
  }
}

// Whether the draft still says what the warning was about, and would then say what it showed.
pub spec fn Lag.fits(self, draft: Release, kind: Kind) -> Bool {
  @kind_id == kind.id
    and @kind_name == kind.name
    and @says == draft.declaration(kind)
    and @counts == (@entry() else draft.undeclared(kind))
}

spec fn Lag.describes(self, draft: Release, older: Release, kind: Kind) -> Bool {
  @fits(draft, kind) and @version == older.version and @counts == older.declaration(kind)
}

spec fn is_approved_before(other: Release, draft: Release) -> Bool {
  other.approval is not none and versions.is_older(other.version, draft.version)
}

spec fn is_behind(register: Register, draft: Release, older: Release, kind: Kind) -> Bool {
  said = draft.declaration(kind)
  said != older.declaration(kind) and once_said(register, older, kind, said)
}

// Whether the draft says what `older` has been corrected out of saying, and every approved release
// between them agrees with the correction.
spec fn has_kept_mistake(register: Register, draft: Release, older: Release, kind: Kind) -> Bool {
  is_approved_before(older, draft)
    and is_behind(register, draft, older, kind)
    and every other in register.releases {
      if is_approved_before(other, draft) and not versions.is_older(other.version, older.version) {
        other.declaration(kind) == older.declaration(kind)
      }
    }
}

// Whether the draft is behind `older`, and each approved release between them says what `older`
// does now and has never said what the draft does.
spec fn is_last_to_have_said(
  register: Register,
  draft: Release,
  older: Release,
  kind: Kind,
) -> Bool {
  is_approved_before(older, draft)
    and is_behind(register, draft, older, kind)
    and every other in register.releases {
      if is_newest_first(register.releases)
          and is_approved_before(other, draft)
          and versions.is_older(older.version, other.version) {
        other.declaration(kind) == older.declaration(kind)
          and not once_said(register, other, kind, draft.declaration(kind))
      }
    }
}

spec fn once_said(register: Register, release: Release, kind: Kind, said: Declaration) -> Bool {
  register.frozen.get(release.id)?.get(kind.id) == said or any it in register.corrections {
    it.status is :accepted(_)
      and it.kind_id == kind.id
      and it.release_ids.has(release.id)
      and it.declaration == said
  }
}
