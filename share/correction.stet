// What some approved releases really write and read of one kind of data. It sits beside what their
// approvals froze.
import json { Json }
import ./register { Declaration, FrozenDeclarations, Kind, Name, Reason, Release, Signature }
import ./safety
import ./versions { Version }

pub type Status = open | accepted(Acceptance) | rejected(Rejection) | taken_back(Signature)

pub table Status.in_words(self) -> Str {
  :open          => "open"
  :accepted(_)   => "accepted"
  :rejected(_)   => "rejected"
  :taken_back(_) => "taken back"
}

// `number` is the register's count of decisions, with this one. Unlike a time, it can't tie or go
// back.
pub data Acceptance { number: Int, signature: Signature }

pub data Rejection { reason: Reason, signature: Signature }

// `release_ids` are those from `first` to `last` that were approved when it was proposed.
// `kind_name` is from then too, since a correction that came to nothing may outlast its kind.
pub data Correction {
  key id: Text,
  first: Version,
  last: Version,
  release_ids: Set<Text>,
  kind_id: Text,
  kind_name: Name,
  declaration: Declaration,
  reason: Reason,
  signature: Signature,
  status: Status = :open,
}

pub Correction is Json

pub fn Correction.covers(self, release: Release) -> Bool {
  release.is_approved() and @release_ids.has(release.id)
}

// Returns its acceptance's number, if it has been accepted and covers the release.
pub fn Correction.number_for(self, release: Release) -> Int? {
  :accepted(acceptance) = @status else return none
  if @covers(release) { acceptance.number } else { none }
}

// Whether it keeps its kind and its formats listed.
pub fn Correction.is_standing(self) -> Bool { @status is :open | :accepted(_) }

// Gives "Tags in 2.0" or "Tags in 1.0 to 2.0", with the kind's present name if it's still listed.
pub fn Correction.subject(self, kinds: [Kind]) -> Text {
  name = kinds.first_where(kind => kind.id == @kind_id)?.name else @kind_name
  if @first == @last { "{name} in {@first}" } else { "{name} in {@first} to {@last}" }
}

pub fn Correction.already_closed(self) -> Text {
  "That correction has already been {@status.in_words()}."
}

// Returns a saved release as it counts now.
pub fn corrected(take release: Release, corrections: [Correction]) -> Release {
  claim is_as_corrected(result, old release, corrections)
  claim if (old release).approval is none { identical(result, old release) }

  var latest = Map<Text, Int>()
  for done, correction in corrections {
    invariant identical(release, Release { ..old release, declarations: release.declarations })
    invariant if release.approval is none { identical(release, old release) }
    invariant every kind_id: Text {
      every other in corrections[..done] {
        if corrects(other, old release, kind_id) {
          latest.get(kind_id) is some(highest) and number_of(other) <= highest
        }
      }
    }

    invariant every kind_id: Text {
      match latest.get(kind_id) {
        none => release.declarations.get(kind_id) == (old release).declarations.get(kind_id)
        some(highest) => any last in corrections[..done] {
          corrects(last, old release, kind_id)
            and number_of(last) == highest
            and release.declarations.get(kind_id) == last.declaration
        }
      }
    }

    number = correction.number_for(release) else continue
    if latest.get(correction.kind_id) is some(other) and other > number { continue }
    latest[correction.kind_id] = number
    release.declarations[correction.kind_id] = correction.declaration
  }

  release
}

// This moves each release, where `map` would copy it.
pub fn all_corrected(take saved: List<Release>, corrections: [Correction]) -> List<Release> {
  claim result.size == (old saved).size
  claim every i, release in old saved { is_as_corrected(result[i], release, corrections) }

  var counted = List<Release>()
  for done, release in take saved {
    invariant counted.size == done
      and every i in 0..done { is_as_corrected(counted[i], (old saved)[i], corrections) }

    counted.push(corrected(release, corrections))
  }

  counted
}

// What `corrected` replaces in these saved releases.
pub fn frozen_declarations(
  saved: [Release],
  corrections: [Correction],
  kinds: [Kind],
) -> FrozenDeclarations {
  var frozen: FrozenDeclarations = Map()
  for correction in corrections {
    if correction.status is not :accepted(_) { continue }
    kind = kinds.first_where(it => it.id == correction.kind_id) else continue
    for release in saved {
      if correction.covers(release) {
        frozen.get_or_insert(release.id, Map())[kind.id] = release.declaration(kind)
      }
    }
  }

  frozen
}

pub spec fn is_as_corrected(counted: Release, saved: Release, corrections: [Correction]) -> Bool {
  identical(counted, Release { ..saved, declarations: counted.declarations })
    and every kind_id: Text {
      is_what_counts(counted.declarations.get(kind_id), saved, kind_id, corrections)
    }
}

// Whether `said` is from the correction that was accepted last for this release and kind, or is
// what was frozen because there's none.
spec fn is_what_counts(
  said: Declaration?,
  saved: Release,
  kind_id: Str,
  corrections: [Correction],
) -> Bool {
  if every it in corrections { not corrects(it, saved, kind_id) } {
    return said == saved.declarations.get(kind_id)
  }

  any last in corrections {
    corrects(last, saved, kind_id) and said == last.declaration and every other in corrections {
      if corrects(other, saved, kind_id) { number_of(other) <= number_of(last) }
    }
  }
}

// Whether no accepted correction says that `saved` can't read what `start` writes.
pub spec fn is_known_to_open(
  saved: Release,
  start: Release,
  kinds: [Kind],
  corrections: [Correction],
) -> Bool {
  opaque

  every kind in kinds {
    if start.declaration(kind).writes is :format(written) {
      is_known_to_read(saved, kind.id, written, corrections)
    }
  }
}

pub proof fn a_safe_move_is_known_to_open(
  counted: Release,
  saved: Release,
  start: Release,
  kinds: [Kind],
  corrections: [Correction],
) {
  claim if is_as_corrected(counted, saved, corrections)
      and safety.is_safe_move(kinds, start, counted) {
    is_known_to_open(saved, start, kinds, corrections)
  }
}

// Whether every accepted correction that denies it has been superseded by one that doesn't.
spec fn is_known_to_read(
  saved: Release,
  kind_id: Str,
  format: Name,
  corrections: [Correction],
) -> Bool {
  every denial in corrections {
    if corrects(denial, saved, kind_id) and not denial.declaration.reads.has(format) {
      any later in corrections {
        corrects(later, saved, kind_id)
          and number_of(denial) <= number_of(later)
          and later.declaration.reads.has(format)
      }
    }
  }
}

spec fn corrects(correction: Correction, saved: Release, kind_id: Str) -> Bool {
  correction.status is :accepted(_)
    and correction.kind_id == kind_id
    and saved.approval is not none
    and correction.release_ids.has(saved.id)
}

spec fn number_of(correction: Correction) -> Int {
  if correction.status is :accepted(acceptance) { acceptance.number } else { 0 }
}

// The releases that a proposal from `first` to `last` would cover.
pub fn approved_between(releases: [Release], first: Version, last: Version) -> List<Release> {
  claim every release in result { release.approval is not none }

  releases.filter(release => {
    release.is_approved()
      and not versions.is_older(release.version, first)
      and not versions.is_older(last, release.version)
  })
}
