// Releases that were approved with a way back, and now have none.
import ../../share/register { Register, Release }
import ../../share/review
import ../../share/versions { Version }
import ./verdicts

pub fn releases_that_lost_theirs(register: Register) -> List<Release> {
  var found = List<Release>()
  for i, way_back in review.ways_back(register) {
    if review.has_lost_way_back(register.releases[i], way_back) { found.push(register.releases[i]) }
  }

  found
}

// What became of the way back that such a release was approved with.
pub fn cause_of_loss(register: Register, release: Release) -> Text {
  version = release.approval?.way_back else panic("it was approved with a way back")
  earlier = register.with_version(version) else panic("an approved release is never deleted")
  if register.is_withdrawn(earlier) { return "{version} was withdrawn." }
  if not review.is_predecessor(earlier, of: release) {
    return "{version} is a prerelease, which no longer counts."
  }

  "{version} is no longer safe: {verdicts.summary(register.kinds, release, earlier)}."
}
