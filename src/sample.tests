// A register for the scenes to share, and the steps that they take in it. A helper such as
// `approve` takes its step, and one such as `approving` only returns the call, as a page would make
// it now.
//
// Each cell has what's written, and then what's read.
//
//          Notes                      Tags                  Settings          Sketches, since 2.0
//     1.0  text: text                 flat: flat            ini: ini
//     1.1  text: text markdown        flat: flat            ini: ini json
//     1.2  markdown: text markdown    flat: flat            json: ini json
//     2.0  markdown: text markdown    flat: flat nested     json: ini json    svg: svg
//     2.1  markdown: markdown blocks  nested: flat nested   json: ini json    svg: svg
//     3.0  blocks: markdown blocks    nested: flat nested   (blank)           svg: svg
import calls { Edit, ExportCall, Seen }
import test_tabs { BrowserTab }
import server/scenarios { TestClient }
import ../share/behind { caught_up, lags_of }
import ../share/details { KindContents, ReleaseDetails }
import ../share/effects { AcceptanceEffects, WayBackChange, WithdrawalEffects }
import ../share/register {
  Declaration, Format, Kind, Name, Reason, Register, Release, Remark, WithdrawalAction,
}
import ../share/review { Review }
import ../share/versions { Version }
import ./acceptances
import ./approvals
import ./corrections
import ./declarations
import ./formats
import ./history
import ./kinds
import ./overview
import ./releases
import ./team { invited, signed_in }
import ./withdrawals

// ## Scenes to start from

// Returns the manager, who has added the sample and approved all but 2.1 and 3.0.
pub fn shipped_up_to_2_0() -> TestClient {
  manager = signed_in("manager")
  add_drafts(manager)
  manager.send(approving(manager, "1.0", note: "There's nothing earlier to go back to."))
  for version in ["1.1", "1.2"] { manager.send(approving(manager, version, note: "")) }
  manager.send(approving(manager, "2.0", note: "Sketches are new, and are backed up as pictures."))
  manager
}

// Returns the manager and Ann. She copied 2.0 as each of `versions`, and 2.0 was then corrected to
// write and read just `format` of `kind`, so they're all behind on that.
pub fn with_hotfixes_behind(
  versions: [Version] = ["2.0.1"],
  kind: Str = "Tags",
  format: Name = "flat",
) -> (TestClient, TestClient) {
  (manager, ann) = (shipped_up_to_2_0(), invited("ann"))
  for version in versions { add_copy(ann, version, of: "2.0") }
  accept(manager, propose(ann, "2.0", kind, format, [format]))
  (manager, ann)
}

pub fn add_drafts(developer: TestClient) {
  list_kinds(developer)
  add_release(developer, "1.0", "First public release")
  declare(developer, "1.0", "Notes", "text", ["text"])
  declare(developer, "1.0", "Tags", "flat", ["flat"])
  declare(developer, "1.0", "Settings", "ini", ["ini"])

  add_release(developer, "1.1", "Learns to read Markdown, ahead of the new editor")
  declare(developer, "1.1", "Notes", "text", ["text", "markdown"])
  declare(developer, "1.1", "Settings", "ini", ["ini", "json"])

  add_release(developer, "1.2", "The Markdown editor")
  declare(developer, "1.2", "Notes", "markdown", ["text", "markdown"])
  declare(developer, "1.2", "Settings", "json", ["ini", "json"])

  add_release(developer, "2.0", "Draw in a note")
  declare(developer, "2.0", "Tags", "flat", ["flat", "nested"])
  declare(developer, "2.0", "Sketches", "svg", ["svg"])

  add_release(developer, "2.1", "Nested tags, and the end of plain text")
  declare(developer, "2.1", "Notes", "markdown", ["markdown", "blocks"])
  declare(developer, "2.1", "Tags", "nested", ["flat", "nested"])

  add_release(developer, "3.0", "The block editor")
  declare(developer, "3.0", "Notes", "blocks", ["markdown", "blocks"])
  _ = developer.send(declaring(developer, "3.0", "Settings", Declaration {}))
}

fn list_kinds(developer: TestClient) {
  add_kind(developer, "Notes", "One file for each note", none, ["text", "markdown", "blocks"])
  add_kind(developer, "Tags", "The index of tags, in tags.db", none, ["flat", "nested"])
  add_kind(developer, "Settings", "Preferences for this device", none, ["ini", "json"])
  add_kind(developer, "Sketches", "Drawings in notes", "2.0", ["svg", "strokes"])
}

// ## Kinds of data

pub fn add_kind(developer: TestClient, name: Name, about: Remark, since: Version?, names: [Name]) {
  id = developer.send(Server.kinds.add(name, about, since))
  for format in names { developer.send(Server.formats.add(id, format, "")) }
}

// This is a kind that was overlooked, so every release starts with a blank for it.
pub fn list_attachments(developer: TestClient) {
  add_kind(developer, "Attachments", "", none, ["files"])
}

pub fn removing_kind(member: TestClient, name: Str) -> ExportCall<()> {
  kind = kind_of(member, name)
  Server.kinds.remove(kind.id, Seen.of(KindContents.of(kind)))
}

pub fn removing_format(member: TestClient, kind: Str, name: Name) -> ExportCall<()> {
  Server.formats.remove(kind_of(member, kind).id, Seen.of(Format { name }))
}

// ## Drafts

// The new release starts as a copy of the newest one.
pub fn add_release(developer: TestClient, version: Version, summary: Remark = "") {
  newest = register_of(developer).releases.first().map(release => copy release.id)
  _ = developer.send(Server.releases.add(version, summary, newest))
}

pub fn add_copy(developer: TestClient, version: Version, of: Str) {
  _ = developer.send(Server.releases.add(version, "", release_of(developer, of).id))
}

// Gives a draft another version, another summary, or both.
pub fn edit_details(
  developer: TestClient,
  draft: Str,
  version: Version? = none,
  summary: Remark? = none,
) {
  release = release_of(developer, draft)
  seen = ReleaseDetails.of(release)
  edited = ReleaseDetails { version: version else seen.version, summary: summary else seen.summary }

  _ = developer.send(Server.releases.update(release.id, Edit.of(seen, edited)))
}

pub fn writing(format: Name, reads: List<Name>) -> Declaration {
  Declaration { writes: :format(format), reads }
}

pub fn declare(developer: TestClient, version: Str, kind: Str, writes: Name, reads: List<Name>) {
  _ = developer.send(declaring(developer, version, kind, writing(writes, reads)))
}

pub fn declaring(
  member: TestClient,
  version: Str,
  name: Str,
  declaration: Declaration,
) -> ExportCall<Declaration> {
  (release, kind) = (release_of(member, version), kind_of(member, name))
  Server.declarations.set(release.id, kind.id, Edit.of(release.declaration(kind), declaration))
}

pub fn using_correction(member: TestClient, version: Str, kind: Str) -> ExportCall<()> {
  release = release_of(member, version)
  lag = lags_of(register_of(member), release).first_where(it => it.kind_name == kind)
    else panic("it isn't behind")
  Server.declarations.use_correction(release.id, Seen.of(lag))
}

// ## Approvals

pub fn approve(approver: TestClient, version: Str) { approver.send(approving(approver, version)) }

// `ticked` has the names of the kinds whose corrections are used.
pub fn approving(
  member: TestClient,
  version: Str,
  note: Remark = "It's worth it.",
  ticked: [Str] = [],
) -> ExportCall<()> {
  (shown, release) = (register_of(member), release_of(member, version))
  chosen = lags_of(shown, release).filter(lag => ticked.has(lag.kind_name))
  reviewed = Review.of(shown, caught_up(release, chosen))
  Server.approvals.approve(release.id, Seen.of(reviewed), note, chosen)
}

// ## Corrections and withdrawals

// Returns the correction's id.
pub fn propose(member: TestClient, range: Str, kind: Str, writes: Name, reads: List<Name>) -> Text {
  member.send(proposing(member, range, kind, writing(writes, reads)))
}

// This is the correction that takes away the way back of 2.1.
pub fn propose_tags(member: TestClient) -> Text { propose(member, "2.0", "Tags", "flat", ["flat"]) }

// `range` is one version, or two as in "1.0 to 2.0". Unlike `propose`, this can say a blank or
// nothing.
pub fn proposing(
  member: TestClient,
  range: Str,
  kind: Str,
  declaration: Declaration,
) -> ExportCall<Text> {
  (first, last) = range.cut_text(" to ")
  Server.corrections.propose(
    release_of(member, first).id,
    release_of(member, last else first).id,
    kind_of(member, kind).id,
    declaration,
    "We tried it.",
  )
}

pub fn accept(manager: TestClient, id: Str) { manager.send(accepting(manager, id)) }

pub fn accepting(member: TestClient, id: Str) -> ExportCall<()> {
  Server.acceptances.accept(id, Seen.of(effects_of(member, id)))
}

pub fn effects_of(member: TestClient, correction_id: Str) -> AcceptanceEffects {
  shown = register_of(member)
  proposed = shown.corrections.first_where(it => it.id == correction_id) else panic("not proposed")
  kind = shown.kinds.first_where(it => it.id == proposed.kind_id) else panic("not listed")
  AcceptanceEffects.foreseen(shown, proposed, kind)
}

pub fn withdraw(manager: TestClient, version: Str) {
  manager.send(deciding(manager, :withdraw, version))
}

pub fn reinstate(manager: TestClient, version: Str) {
  manager.send(deciding(manager, :reinstate, version, reason: "It's mended."))
}

pub fn deciding(
  member: TestClient,
  action: WithdrawalAction,
  version: Str,
  reason: Reason = "It crashes.",
) -> ExportCall<()> {
  release = release_of(member, version)
  effects = WithdrawalEffects.foreseen(register_of(member), release, action)
  Server.withdrawals.decide(release.id, action, Seen.of(effects), reason)
}

// ## Looking

pub fn way_back_of(member: TestClient, version: Str) -> Version? {
  review.way_back(register_of(member), release_of(member, version))
}

pub fn says(member: TestClient, version: Str, kind: Str) -> Text {
  release_of(member, version).declaration(kind_of(member, kind)).in_words()
}

pub fn newest_lines(member: TestClient) -> List<Text> {
  member.send(Server.history.list(none)).entries.map(entry => "{entry.author} {entry.text}")
}

pub fn register_of(member: TestClient) -> Register { member.send(Server.overview.get()).register }

pub fn release_of(member: TestClient, version: Str) -> Release {
  register_of(member).with_version(version) else panic("not listed")
}

pub fn kind_of(member: TestClient, name: Str) -> Kind {
  register_of(member).kinds.first_where(it => it.name == name) else panic("not listed")
}

pub fn open_release(member: TestClient, version: Str) -> BrowserTab {
  member.open_tab("/releases/{release_of(member, version).id}")
}

pub fn open_approval_dialog(member: TestClient, version: Str) -> BrowserTab {
  tab = open_release(member, version)
  tab.click("Review and approve")
  tab
}
