// What some approved releases really write and read of one kind of data. It sits beside what their
// approvals froze.
import json { Json }
import ./register { Declaration, Kind, Name, Reason, Release, Signature }
import ./versions { Version }

pub type Status = open | rejected(Rejection) | taken_back(Signature)

pub table Status.in_words(self) -> Str {
  :open          => "open"
  :rejected(_)   => "rejected"
  :taken_back(_) => "taken back"
}

pub data Rejection { reason: Reason, signature: Signature }

// `release_ids` are those from `first` to `last` that were approved when it was proposed.
// `kind_name` is from then too, since a correction that came to nothing may outlast its kind.
pub data Correction {
  key id: Text,
  first: Version,
  last: Version,
  release_ids: Set<Text>,
  kind_id: Text,
  kind_name: Name,
  declaration: Declaration,
  reason: Reason,
  signature: Signature,
  status: Status = :open,
}

pub Correction is Json

pub fn Correction.covers(self, release: Release) -> Bool {
  release.is_approved() and @release_ids.has(release.id)
}

// Whether it keeps its kind and its formats listed.
pub fn Correction.is_standing(self) -> Bool { @status is :open }

// Gives "Tags in 2.0" or "Tags in 1.0 to 2.0", with the kind's present name if it's still listed.
pub fn Correction.subject(self, kinds: [Kind]) -> Text {
  name = kinds.first_where(kind => kind.id == @kind_id)?.name else @kind_name
  if @first == @last { "{name} in {@first}" } else { "{name} in {@first} to {@last}" }
}

pub fn Correction.already_closed(self) -> Text {
  "That correction has already been {@status.in_words()}."
}

// The releases that a proposal from `first` to `last` would cover.
pub fn approved_between(releases: [Release], first: Version, last: Version) -> List<Release> {
  releases.filter(release => {
    release.is_approved()
      and not versions.is_older(release.version, first)
      and not versions.is_older(last, release.version)
  })
}
