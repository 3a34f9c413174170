// Whether a release has a way back, and what else its approval depends on.
import ./correction { Correction }
import ./register {
  Declaration, Kind, Name, Register, Release, Remark, Withdrawals, is_newest_first,
}
import ./safety
import ./versions { Version }

// Returns the first release in the register, and so the newest, that this one can be rolled back
// to.
pub fn way_back(register: Register, release: Release) -> Version? {
  claim (result is none)
    == (every other in register.releases { not is_way_back(register, release, other) })
  claim if result is some(version) {
    any other in register.releases {
      other.version == version and is_way_back(register, release, other)
    }
  }

  claim if is_newest_first(register.releases) {
    is_newest_way_back(result, release, register.kinds, register.releases, register.withdrawals)
  }

  // Nobody is told that devices can go back to a beta that most of them never ran.
  claim if result is some(version) and versions.is_final(release.version) {
    versions.is_final(version)
  }

  register.releases.first_where(other => is_way_back(register, release, other))?.version
}

// Returns every release's way back, in the register's order. That's quicker than asking for each.
pub fn ways_back(register: Register) -> List<Version?> {
  claim result.size == register.releases.size
  claim if is_newest_first(register.releases) {
    every i in 0..result.size { is_way_back_at(result[i], i, register) }
  }

  List.filled_by(register.releases.size, i => way_back_at(register, i))
}

fn way_back_at(register: Register, position: Int) -> Version? {
  require 0 <= position < register.releases.size
  claim if is_newest_first(register.releases) { is_way_back_at(result, position, register) }

  // A kind that was overlooked leaves every release blank, and each search would run to the end.
  release = register.releases[position]
  if register.kinds.any(kind => release.declaration(kind).writes is :blank) { return none }

  // Starting at the next older release saves comparing its version with all the newer ones.
  for i in position + 1..register.releases.size {
    invariant if is_newest_first(register.releases) {
      every j in 0..i {
        not can_roll_back(register.kinds, register.withdrawals, release, register.releases[j])
      }
    }

    if is_way_back(register, release, register.releases[i]) { return register.releases[i].version }
  }

  none
}

// Whether `found` is the way back of the release at this position.
pub spec fn is_way_back_at(found: Version?, position: Int, register: Register) -> Bool {
  opaque

  register.releases.get(position) is some(release)
    and is_newest_way_back(found, release, register.kinds, register.releases, register.withdrawals)
}

// Whether the release was approved with a way back, and `way_back`, its present one, is none.
pub fn has_lost_way_back(release: Release, way_back: Version?) -> Bool {
  release.approval?.way_back is not none and way_back is none
}

pub fn is_way_back(register: Register, release: Release, other: Release) -> Bool {
  claim result
    == (other.approval is not none
      and not register.is_withdrawn(other)
      and versions.is_older(other.version, release.version)
      and (versions.is_final(other.version) or not versions.is_final(release.version))
      and safety.verdict(register.kinds, release, other) is :safe)

  is_predecessor(other, of: release)
    and not register.is_withdrawn(other)
    and safety.verdict(register.kinds, release, other) is :safe
}

// Whether `other` would be a way back if the move were safe and it weren't withdrawn. A draft can
// still change and may never ship, and most devices that get a final release never ran a
// prerelease.
pub fn is_predecessor(other: Release, of: Release) -> Bool {
  other.is_approved()
    and versions.is_older(other.version, of.version)
    and (versions.is_final(other.version) or not versions.is_final(of.version))
}

// Whether `found` is the newest of the releases that `start` can be rolled back to, whatever order
// they're listed in, or is none because there are none.
pub spec fn is_newest_way_back(
  found: Version?,
  start: Release,
  kinds: [Kind],
  releases: [Release],
  withdrawals: Withdrawals,
) -> Bool {
  version = found
    else return every other in releases { not can_roll_back(kinds, withdrawals, start, other) }
  (any other in releases {
    other.version == version and can_roll_back(kinds, withdrawals, start, other)
  })
    and every other in releases {
      if versions.is_older(version, other.version) {
        not can_roll_back(kinds, withdrawals, start, other)
      }
    }
}

spec fn can_roll_back(
  kinds: [Kind],
  withdrawals: Withdrawals,
  start: Release,
  destination: Release,
) -> Bool {
  destination.approval is not none
    and not (withdrawals.get(destination.id) is some(steps)
      and steps.size > 0
      and steps[steps.size - 1].action is :withdraw)
    and versions.is_older(destination.version, start.version)
    and (if versions.is_final(start.version) {
      versions.is_final(destination.version)
    } else {
      true
    })
    and safety.is_safe_move(kinds, start, destination)
}

// The open corrections that cover a way back.
pub fn doubts_about(register: Register, way_back: Version?) -> List<Correction> {
  claim result.is_empty() == (every proposed in register.corrections {
    every release in register.releases {
      not (proposed.status is :open
        and release.approval is not none
        and way_back == release.version
        and proposed.release_ids.has(release.id))
    }
  })

  register.corrections.filter(proposed => {
    proposed.status is :open
      and register.releases.any(it => way_back == it.version and proposed.covers(it))
  })
}

// What an approver was shown. The approval is refused if any of it has changed since. Approved
// releases only change by a manager's decision, and neither count ever falls, so the two are enough
// to tell whether they're the same.
pub data Review {
  version: Version,
  summary: Remark,
  declarations: List<ReviewedKind>,
  approved_count: Int,
  decision_count: Int,
  way_back: Version?,
}

// A kind of data as the approval would freeze it, and what the release says about it.
pub data ReviewedKind { name: Name, since: Version?, declaration: Declaration }

pub fn Review.of(register: Register, release: Release) -> Review {
  claim result.describes(release, register.kinds)
  claim result.approved_count == register.releases.count(other => other.approval is not none)
  claim result.decision_count == register.decision_count
  claim if is_newest_first(register.releases) {
    is_newest_way_back(
      result.way_back, release, register.kinds, register.releases, register.withdrawals,
    )
  }

  Review {
    version: release.version,
    summary: release.summary,
    declarations: register.kinds.map(kind => ReviewedKind {
      name: kind.name,
      since: kind.since,
      declaration: release.declaration(kind),
    }),
    approved_count: register.releases.count(other => other.is_approved()),
    decision_count: register.decision_count,
    way_back: way_back(register, release),
  }
}

// Whether it has the release's version and summary, each kind of data, and what it says about each.
pub spec fn Review.describes(self, release: Release, kinds: [Kind]) -> Bool {
  @version == release.version
    and @summary == release.summary
    and @declarations.size == kinds.size
    and every i, kind in kinds {
      @declarations[i].name == kind.name
        and @declarations[i].since == kind.since
        and @declarations[i].declaration == release.declaration(kind)
    }
}

// An approval freezes the kinds of data too, and every other release is then judged by them. So a
// review that fits both the kinds that were shown and those that are saved leaves no release
// counting as saying anything different.
pub proof fn a_review_covers_the_kinds(
  seen: Review,
  draft: Release,
  shown: [Kind],
  saved: [Kind],
  other: Release,
) {
  claim if seen.describes(draft, shown) and seen.describes(draft, saved) {
    shown.size == saved.size and every i, kind in shown {
      kind.name == saved[i].name and other.undeclared(kind) == other.undeclared(saved[i])
    }
  }
}
