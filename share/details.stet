// The parts of a kind or a release that a form edits, and that a deletion would lose. The page
// sends what it showed, and the server compares that with what's saved.
import ./register { Declaration, Format, Kind, Name, Release, Remark }
import ./versions { Version }

pub data KindDetails { name: Name, description: Remark }

pub fn KindDetails.of(kind: Kind) -> KindDetails {
  KindDetails { name: kind.name, description: kind.description }
}

// All that would be lost if a kind were removed.
pub data KindContents { details: KindDetails, formats: List<Format> }

pub fn KindContents.of(kind: Kind) -> KindContents {
  KindContents { details: KindDetails.of(kind), formats: kind.formats }
}

pub data ReleaseDetails { version: Version, summary: Remark }

pub fn ReleaseDetails.of(release: Release) -> ReleaseDetails {
  ReleaseDetails { version: release.version, summary: release.summary }
}

// All that would be lost if a draft were deleted.
pub data ReleaseContents { details: ReleaseDetails, declarations: Map<Text, Declaration> }

pub fn ReleaseContents.of(release: Release) -> ReleaseContents {
  ReleaseContents { details: ReleaseDetails.of(release), declarations: release.declarations }
}
