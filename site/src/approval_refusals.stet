// What the page says in place of a button to approve.
import ../../share/refusals
import ../../share/register { Release }
import ../../share/review
import ../../share/versions { Version }
import ../../src/overview { Overview }

// Each reason why the server would refuse this person's approval.
pub fn refusals_for(
  loaded: Overview,
  release: Release,
  way_back: Version?,
  has_ticks: Bool = false,
) -> List<Text> {
  may = loaded.may
  var found = List<Text>()
  if way_back is none and not may.approve_with_no_way_back {
    found.push("Only a manager can approve it.")
  }

  new_kinds = loaded.register.new_kinds()
  if not new_kinds.is_empty() and not may.approve_with_new_kinds {
    found.push(refusals.needs_a_manager(new_kinds))
  }

  if not may.approve_with_doubts and not review.doubts_about(loaded.register, way_back).is_empty() {
    found.push(refusals.way_back_in_doubt)
  }

  is_own_work = loaded.own.draft_ids.has(release.id)
  if is_own_work and may.approve_with_way_back and not may.approve_own_work {
    found.push(refusals.needs_someone_else(release))
  } else if has_ticks and not may.approve_own_work {
    found.push(
      "Using a correction changes {release.version}, so someone else would have to approve it. Nothing has been saved. Untick it to approve the draft as it is, or use it on the draft's page."
    )
  }

  if found.is_empty() and not may.approve_with_way_back {
    found.push("A manager or a deputy can approve it.")
  }

  found
}
