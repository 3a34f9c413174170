// What the register holds. The whole team sees all of it, so the server saves these rows and sends
// them to the page whole. Nothing private belongs in them, and no mutation saves one that a
// caller has sent.
import json { Json }
import unicode
import ./correction { Correction }
import ./versions { Version }

// A form shows the message that follows each `where`.
pub type Name = Text
  where not unicode.trim(it).is_empty() and it.char_count() <= 40,
    "Enter a name of up to 40 characters."

pub fn trimmed(name: Name) -> Name {
  Name.of(unicode.trim(name)) else panic("a name isn't all spaces")
}

pub type Remark = Text where it.char_count() <= 500, "Keep this to 500 characters."

pub type Reason = Text
  where has_visible_text(it) and it.char_count() <= 500, "Give a reason of up to 500 characters."

fn has_visible_text(text: Str) -> Bool {
  for letter in text.chars {
    if not letter.is_space() and not unicode.is_default_ignorable(letter) { return true }
  }

  false
}

// One way of storing a kind of data. Releases refer to it by its name, so that never changes.
pub data Format { key name: Name, description: Remark = "" }

// A kind of data that the app keeps on a device, such as notes or tags. `since` is the first
// version that keeps it, or none if any release may.
pub data Kind {
  key id: Text,
  name: Name,
  description: Remark = "",
  since: Version? = none,
  formats: List<Format> = [],
}

pub Kind is Json

pub fn Kind.format_names(self) -> List<Name> { @formats.map(format => format.name) }

// Returns a format that the declaration names and this kind doesn't have, if there is one.
pub fn Kind.unlisted_format(self, declaration: Declaration) -> Name? {
  claim (result is none) == @lists_all_of(declaration)

  listed = @format_names()
  if declaration.writes is :format(name) and not listed.has(name) { return name }
  declaration.reads.first_where(name => not listed.has(name))
}

pub spec fn Kind.lists_all_of(self, declaration: Declaration) -> Bool {
  (if declaration.writes is :format(name) { @lists(name) } else { true })
    and every name in declaration.reads { @lists(name) }
}

spec fn Kind.lists(self, name: Name) -> Bool {
  any format in @formats { format.name == name }
}

// `blank` is when nobody has said, and `nothing` is when they've said that it writes no such data.
pub type Writes = blank | nothing | format(Name)

// What a release says about one kind of data.
pub data Declaration { writes: Writes = :blank, reads: List<Name> = [] }

// Only a release that writes none of this data can mean that it reads none of it.
pub fn Declaration.has_blank_reads(self) -> Bool { @reads.is_empty() and @writes is not :nothing }

pub fn Declaration.names(self, format: Name) -> Bool {
  @writes == :format(format) or @reads.has(format)
}

// Gives a phrase such as "write flat and read flat, nested".
pub fn Declaration.in_words(self) -> Text {
  written: Str = match @writes {
    :blank => "(blank)"
    :nothing => "nothing"
    :format(name) => name
  }

  if @has_blank_reads() { return "write {written} and read (blank)" }
  if @reads.is_empty() { return "write {written} and read nothing" }

  "write {written} and read {@reads.map(name => Text(name)).join(", ")}"
}

// A record of how things stood when a release was approved. `way_back` was the newest release that
// it could be rolled back to, and `kind_ids` are the kinds of data that were listed.
pub data Approval {
  approver_id: Text,
  approver_name: Text,
  at: Moment,
  way_back: Version?,
  note: Remark,
  kind_ids: List<Text>,
}

pub fn Approval.terms(self) -> Text {
  if @way_back is some(version) { "a way back to {version}" } else { "no way back" }
}

// A release is a draft until it has an approval.
pub data Release {
  key id: Text,
  version: Version,
  summary: Remark = "",
  declarations: Map<Text, Declaration> = Map(),  // by the kind's id
  approval: Approval? = none,
}

pub Release is Json

pub fn Release.is_approved(self) -> Bool { @approval is not none }

pub fn Release.declaration(self, kind: Kind) -> Declaration {
  claim if @declarations.get(kind.id) is some(declared) { result == declared }

  // What nobody has declared is blank, unless the release is older than the kind.
  claim if not @declarations.has(kind.id) {
    result.reads.is_empty()
      and result.writes == (if @predates(kind) { Writes.nothing } else { Writes.blank })
  }

  // Silence never passes for "writes nothing" in a release that may keep this data.
  claim if not @declarations.has(kind.id) and result.writes is not :blank {
    kind.since is some(since) and versions.is_older(@version, since)
  }

  @declarations.get(kind.id) else @undeclared(kind)
}

// What the release counts as saying about a kind that it doesn't mention.
pub fn Release.undeclared(self, kind: Kind) -> Declaration {
  Declaration { writes: if @predates(kind) { :nothing } else { :blank } }
}

// Whether saying this is no more than silence: the release would count as saying it with no entry.
// An edit stores no such entry, but a copy or a renumbering can leave one. That one doesn't keep
// its kind listed. It's still an entry, so it stays as it is if the release is copied or
// renumbered.
pub fn Release.is_silence(self, kind: Kind, declaration: Declaration) -> Bool {
  declaration == @undeclared(kind)
}

// Every edit of what a draft says about one kind comes through here.
pub fn Release.declare(edit self, kind_id: Str, declaration: Declaration, is_silence: Bool) {
  if is_silence {
    _ = @declarations.swap_remove(kind_id)
  } else {
    @declarations[kind_id] = declaration
  }
}

// A beta of 3.0 probably has 3.0's new data already, so only the numbers are compared.
pub fn Release.predates(self, kind: Kind) -> Bool {
  claim result == (kind.since is some(since) and versions.is_numbered_lower(@version, since))

  kind.since is some(since) and versions.has_lower_numbers(@version, since)
}

// Who did something, their name at the time, and when.
pub data Signature { author_id: Text, author_name: Text, at: Moment }

pub table WithdrawalAction | past: Str {
  withdraw                 | "withdrew"
  reinstate                | "reinstated"
}

pub data WithdrawalStep { action: WithdrawalAction, reason: Reason, signature: Signature }

pub WithdrawalStep is Json

// Each release's withdrawals and reinstatements, by its id, with the oldest first.
pub type Withdrawals = Map<Text, List<WithdrawalStep>>

// What approvals froze, wherever a correction counts instead. It's by the release's id, and then
// the kind's.
pub type FrozenDeclarations = Map<Text, Map<Text, Declaration>>

// Each release here has its accepted corrections applied, unlike its saved row, so all that's
// worked out from a Register goes by what counts now. The kinds and the corrections are in the
// order that they were added, and the newest release is first. `decision_count` is how many times a
// manager has changed what counts about approved releases.
pub data Register {
  kinds: List<Kind> = [],
  releases: List<Release> = [],
  corrections: List<Correction> = [],
  frozen: FrozenDeclarations = Map(),
  withdrawals: Withdrawals = Map(),
  decision_count: Int = 0,
}

pub fn Register.is_corrected(self, release: Release) -> Bool { @frozen.has(release.id) }

pub fn Register.frozen_declaration(self, release: Release, kind: Kind) -> Declaration {
  @frozen.get(release.id)?.get(kind.id) else release.declaration(kind)
}

pub fn Register.is_withdrawn(self, release: Release) -> Bool {
  @withdrawals.get(release.id) is some(steps) and steps.last()?.action == :withdraw
}

pub fn newest_first(take releases: List<Release>) -> List<Release> {
  claim is_permutation(result, old releases) and is_newest_first(result)

  prove is_strict_weak_order(
    releases,
    (a, b) => versions.rank(a.version) < versions.rank(b.version),
  )
  releases.sort_by(release => versions.rank(release.version))
  prove releases.sorted((a, b) => versions.rank(a.version) < versions.rank(b.version))
  prove releases.sorted((a, b) => versions.is_older(a.version, b.version))
  releases.reverse()
  releases
}

pub spec fn is_newest_first(releases: [Release]) -> Bool {
  releases.sorted((a, b) => versions.is_older(b.version, a.version))
}

pub fn Register.with_version(self, version: Str) -> Release? {
  claim if Version.of(version) is some(wanted) {
    if result is some(found) {
      versions.key(found.version) == versions.key(wanted)
    } else {
      every release in @releases { versions.key(release.version) != versions.key(wanted) }
    }
  }

  // Tables call this for each cell, and the same spelling can be found with no parsing.
  if @releases.first_where(release => release.version == version) is some(exact) { return exact }

  key = versions.key(try Version.of(version))
  @releases.first_where(release => versions.key(release.version) == key)
}

// Whether the kind was listed when any release was approved.
pub fn Register.is_kind_frozen(self, kind_id: Str) -> Bool {
  claim result == (any release in @releases {
    release.approval is some(approval) and any id in approval.kind_ids { id == kind_id }
  })

  @releases.any(release => release.approval is some(approval) and approval.kind_ids.has(kind_id))
}

// The kinds that no approval has frozen yet, and that the next one would.
pub fn Register.new_kinds(self) -> List<Kind> {
  claim result.is_empty() == (every kind in @kinds { @is_kind_frozen(kind.id) })

  @kinds.filter(kind => not @is_kind_frozen(kind.id))
}
