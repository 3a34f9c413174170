import ../../share/register { Approval }
import ../../share/versions { Version }

fn approved(version: Version, way_back: Version?) -> Release {
  approval = Approval {
    approver_id: "ann",
    approver_name: "Ann",
    at: Moment.epoch(),
    way_back,
    note: "",
    kind_ids: [],
  }

  Release { id: version, version, approval }
}

// Only an earlier build could save such an approval.
test "a release that was approved on a way back to its beta is flagged, and told why" {
  saved = Register { releases: [approved("2.0", "2.0-beta"), approved("2.0-beta", none)] }
  expect releases_that_lost_theirs(saved).map(release => cause_of_loss(saved, release))
    == ["2.0-beta is a prerelease, which no longer counts."]
}
