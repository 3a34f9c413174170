// What a manager is shown before a decision about approved releases. The page works that out ahead,
// and the server compares it with what the decision really does.
import ./correction { Correction }
import ./register {
  Declaration, Kind, Name, Register, Release, Signature, WithdrawalAction, WithdrawalStep,
  is_newest_first,
}
import ./review
import ./versions { Version }

pub data WayBackChange { key version: Version, was: Version?, now: Version? }

// Each release whose way back differs between two registers that have the same releases.
pub fn way_back_changes(before: Register, after: Register) -> List<WayBackChange> {
  require have_same_releases(before, after)
  claim if is_newest_first(before.releases) and is_newest_first(after.releases) {
    are_all_changes(result, before, after)
  }

  (was, now) = (review.ways_back(before), review.ways_back(after))
  List
    .filled_by(was.size, i => WayBackChange {
      version: before.releases[i].version,
      was: was[i],
      now: now[i],
    })
    .filter(change => change.was != change.now)
}

fn have_same_releases(before: Register, after: Register) -> Bool {
  claim result
    == (before.releases.size == after.releases.size
      and every i, release in before.releases { after.releases[i].version == release.version })

  before.releases.map(it => copy it.version) == after.releases.map(it => copy it.version)
}

// Whether `shown` has every release whose way back differs, with the old and the new, and no other.
pub spec fn are_all_changes(shown: [WayBackChange], before: Register, after: Register) -> Bool {
  opaque

  have_same_releases(before, after)
    and (every i in 0..before.releases.size {
      (any same: Version? {
        review.is_way_back_at(same, i, before) and review.is_way_back_at(same, i, after)
      }) or any change in shown { is_change_at(change, i, before, after) }
    })
    and every change in shown {
      change.was != change.now
        and any i in 0..before.releases.size { is_change_at(change, i, before, after) }
    }
}

spec fn is_change_at(change: WayBackChange, i: Int, before: Register, after: Register) -> Bool {
  before.releases.get(i)?.version == change.version
    and review.is_way_back_at(change.was, i, before)
    and review.is_way_back_at(change.now, i, after)
}

// `earlier_steps` counts the release's withdrawals and reinstatements, so that a decision that
// comes late can't undo a newer one.
pub data WithdrawalEffects { changes: List<WayBackChange>, earlier_steps: Int }

pub fn WithdrawalEffects.foreseen(
  register: Register,
  release: Release,
  action: WithdrawalAction,
) -> WithdrawalEffects {
  // Who takes the step, when and why make no difference to a way back.
  nobody = Signature { author_id: "", author_name: "", at: Moment.epoch() }
  var after = copy register
  after.withdrawals.get_or_insert(release.id, [])
    .push(WithdrawalStep { action, reason: "Foreseen", signature: nobody })
  WithdrawalEffects.between(register, after, release.id)
}

pub fn WithdrawalEffects.between(
  before: Register,
  after: Register,
  release_id: Str,
) -> WithdrawalEffects {
  WithdrawalEffects {
    changes: way_back_changes(before, after),
    earlier_steps: before.withdrawals.get(release_id)?.size else 0,
  }
}

// What a release that a correction covers counts as saying, before that's accepted.
pub data CoveredRelease { key version: Version, declaration: Declaration }

pub data AcceptanceEffects {
  kind_name: Name,
  covered: List<CoveredRelease>,
  changes: List<WayBackChange>,
}

pub fn AcceptanceEffects.foreseen(
  register: Register,
  proposed: Correction,
  kind: Kind,
) -> AcceptanceEffects {
  var after = copy register
  for edit release in after.releases {
    if proposed.covers(release) { release.declarations[kind.id] = proposed.declaration }
  }

  AcceptanceEffects.between(register, after, proposed, kind)
}

pub fn AcceptanceEffects.between(
  before: Register,
  after: Register,
  proposed: Correction,
  kind: Kind,
) -> AcceptanceEffects {
  claim if is_newest_first(before.releases) and is_newest_first(after.releases) {
    are_all_changes(result.changes, before, after)
  }

  claim are_all_covered(result.covered, before, proposed, kind)

  AcceptanceEffects {
    kind_name: kind.name,
    covered: before.releases
      .filter(release => proposed.covers(release))
      .map(release => CoveredRelease {
        version: release.version,
        declaration: release.declaration(kind),
      }),
    changes: way_back_changes(before, after),
  }
}

// Whether `shown` has each release that the correction covers, with what it counts as saying.
pub spec fn are_all_covered(
  shown: [CoveredRelease],
  register: Register,
  proposed: Correction,
  kind: Kind,
) -> Bool {
  opaque

  every release in register.releases {
    if release.approval is not none and proposed.release_ids.has(release.id) {
      any it in shown {
        it.version == release.version and it.declaration == release.declaration(kind)
      }
    }
  }
}
