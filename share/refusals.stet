// The words for each refusal that both sides give. The page shows one ahead, mostly in place of a
// button, and the server answers with it.
import ./register { Kind, Release }

// ## Approving a draft

pub const out_of_date =
  "The register has changed since you reviewed this release. Look again before you approve it."

// Why a deputy can't approve a draft while there are such doubts.
pub const way_back_in_doubt =
  "An open correction covers the way back, so only a manager can approve it."

// Why a deputy can't approve anything while these kinds are new.
pub fn needs_a_manager(new_kinds: [Kind]) -> Text {
  names = new_kinds.map(kind => Text(kind.name)).join(", ")
  if new_kinds.size == 1 {
    "{names} is new, so it needs a manager."
  } else {
    "{names} are new, so they need a manager."
  }
}

// Why a deputy can't approve a draft that they've worked on.
pub fn needs_someone_else(draft: Release) -> Text {
  "You added or changed {draft.version}, so someone else has to approve it."
}

// ## Removing a kind of data

pub fn kind_is_frozen(kind: Kind) -> Text {
  "{kind.name} is part of an approved release, so it can't be renamed or removed."
}

pub const kind_is_corrected = "A correction names this data, so it has to stay listed."

pub fn kind_is_declared(release: Release) -> Text {
  "Release {release.version} has a declaration for this data, so it has to stay listed."
}

pub fn kind_is_someone_elses(kind: Kind) -> Text {
  "Only a manager or whoever listed {kind.name} can remove it."
}
