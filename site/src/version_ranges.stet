// A short way to list many releases.
import ../../share/register { Release }

// Lists the releases that pass, oldest first, as in "1.0 – 1.2, 2.1". A range has no release
// in it that fails.
pub fn version_ranges(newest_first: [Release], passes: fn(Release) -> Bool) -> Text {
  var ranges = List<(Text, Text)>(), is_in_range = false
  for release in reverse newest_first {
    is_wanted = passes(release)
    if is_wanted and is_in_range {
      ranges[ranges.size - 1].1 = release.version
    } else if is_wanted {
      ranges.push((release.version, release.version))
    }

    is_in_range = is_wanted
  }

  ranges
    .map(((first, last)) => if first == last { "{first}" } else { "{first} – {last}" })
    .join(", ")
}

test "a release that fails breaks a range" {
  releases = [
    Release { id: "d", version: "4" },
    Release { id: "c", version: "3" },
    Release { id: "b", version: "2" },
    Release { id: "a", version: "1" },
  ]
  expect version_ranges(releases, release => release.version != "3") == "1 – 2, 4"
  expect version_ranges(releases, _ => false) == ""
}
