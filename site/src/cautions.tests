import ../../share/register { Declaration, Kind }
import ../../share/versions { Version }

const newer_versions: List<Version> = ["2.1", "2.2-beta", "2.2", "2.10"]  // The oldest is first.

const notes = Kind { id: "notes", name: "Notes" }

// What a release can do with the notes that the hotfix writes.
type Reader = reads_them | reads_others | blank

fn release_with(version: Version, reader: Reader, is_approved: Bool) -> Release {
  var release = Release { id: version, version }
  match reader {
    :reads_them => release.declarations["notes"] = Declaration {
      writes: :format("text"),
      reads: ["text"],
    }
    :reads_others => release.declarations["notes"] = Declaration {
      writes: :format("json"),
      reads: ["json"],
    }
    :blank => {}
  }

  if is_approved {
    release.approval = register.Approval {
      approver_id: "ann",
      approver_name: "Ann",
      at: Moment.epoch(),
      way_back: none,
      note: "",
      kind_ids: ["notes"],
    }
  }

  release
}

test "the warning names the oldest newer approved release that's unsafe to upgrade to" (
  drawn: [(Reader, Bool); 4],
  older: Reader,
) {
  hotfix = release_with("2.0.1", :reads_them, false)
  var releases: List<Release> = [copy hotfix, release_with("2.0", older, true)]
  var problems = List<Text>()
  for i, (reader, is_approved) in drawn {
    releases.insert(0, release_with(newer_versions[i], reader, is_approved))
    if is_approved and reader is not :reads_them {
      fault = if reader is :blank { "Blank for" } else { "Can't read" }
      problems.push("Upgrading to {newer_versions[i]} is unsafe: {fault} Notes.")
    }
  }

  problems.truncate(1)
  warnings = cautions_for(Register { kinds: [notes], releases }, hotfix)
  expect warnings.filter(warning => warning.starts_with("Upgrading to")) == problems
}
