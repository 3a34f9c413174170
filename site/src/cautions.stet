// What an approver should know about a draft, besides whether it has a way back. None of it stops
// an approval.
import icons { Icon }
import ../../share/register { Register, Release }
import ../../share/review
import ../../share/safety
import ../../share/versions
import ./verdicts

pub view Cautions(register: Register, release: Release, children: view()) {
  <ul class="cautions">
    children()
    for i, caution in cautions_for(register, release) key i {
      <li><Icon name={icons.triangle_alert}/>{caution}</li>
    }
  </ul>
}

// The release that most devices will have been running before this one.
pub fn previous_approved(register: Register, release: Release) -> Release? {
  register.releases.first_where(
    it => review.is_predecessor(it, of: release) and not register.is_withdrawn(it)
  )
}

// The withdrawn releases that come between `previous_approved` and this one, with the newest first.
pub fn passed_over(register: Register, release: Release) -> List<Release> {
  var found = List<Release>()
  for other in register.releases {
    if not review.is_predecessor(other, of: release) { continue }
    if not register.is_withdrawn(other) { break }
    found.push(other)
  }

  found
}

pub fn cautions_for(register: Register, release: Release) -> List<Text> {
  about_new_kinds(register, release)
    + about_doubts(register, release)
    + about_skipping(register, release)
    + about_older(register, release)
    + about_newer(register, release)
    + about_declarations(register, release)
}

fn about_new_kinds(register: Register, release: Release) -> List<Text> {
  var found = List<Text>()
  for kind in register.new_kinds() {
    first = if kind.since is some(since) {
      "is first kept by {since}"
    } else {
      "has no first version"
    }

    found.push("{kind.name} is new, and {first}. Approval makes it permanent.")

    if not release.declarations.has(kind.id) and release.predates(kind) {
      found.push("{release.version} is silent on {kind.name}, so it counts as not keeping it.")
    }

    if register.releases.any(it => it.is_approved() and it.declaration(kind).writes is :blank) {
      found.push("Approved releases would stay blank for {kind.name}.")
    }
  }

  found
}

fn about_doubts(register: Register, release: Release) -> List<Text> {
  way_back = review.way_back(register, release) else return []
  review.doubts_about(register, way_back).map(proposed => {
    "The way back to {way_back} is in doubt, so approval takes a manager. An open correction would set {proposed.subject(register.kinds)} to {proposed.declaration.in_words()}."
  })
}

fn about_skipping(register: Register, release: Release) -> List<Text> {
  previous = previous_approved(register, release) else return []
  version = review.way_back(register, release) else return []
  if version == previous.version { return [] }

  ["The way back skips {previous.version}, which isn't safe to return to."]
}

// Devices still run a release that was withdrawn.
fn about_older(register: Register, release: Release) -> List<Text> {
  var starts = passed_over(register, release)
  if previous_approved(register, release) is some(previous) { starts.push(previous) }
  starts
    .filter(start => safety.verdict(register.kinds, start, release) is not :safe)
    .map(
      start => "Upgrading from {start.version} is unsafe: {verdicts.summary(register.kinds, start, release)}."
    )
}

// A late hotfix's devices still have to upgrade. The register has its oldest release last.
fn about_newer(register: Register, release: Release) -> List<Text> {
  newer = register.releases.last_where(it => {
    it.is_approved()
      and not register.is_withdrawn(it)
      and versions.is_older(release.version, it.version)
      and safety.verdict(register.kinds, release, it) is not :safe
  }) else return []

  ["Upgrading to {newer.version} is unsafe: {verdicts.summary(register.kinds, release, newer)}."]
}

fn about_declarations(register: Register, release: Release) -> List<Text> {
  var found = List<Text>(), blanks = List<Text>()
  for kind in register.kinds {
    declared = release.declaration(kind)
    if declared.writes is :blank or declared.has_blank_reads() {
      blanks.push(kind.name)
    } else if safety.outcome(declared, declared) is :unreadable(format) {
      found.push("It writes {kind.name} as {format}, which it can't read itself.")
    }
  }

  if not blanks.is_empty() {
    found.push("Approval would freeze a blank for {blanks.join(", ")}.")
  }

  found
}
