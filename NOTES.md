# Notes

## Open questions about the spec

- **Should old invitations go if a manager was disabled or demoted before senders were recorded?** The
  ticket withdraws them when that happens, so an upgrade by itself withdraws none. One that such a
  manager sent works until its week is up, it's withdrawn, or another manager is disabled or demoted.

## Rules that must always hold

### Who may see and do what

- Only people whom a manager has invited can sign in, and nobody else sees any of the register.
- A **viewer** sees the whole register and its history, and changes none of it.
- A **developer** also lists kinds of data and their formats, adds, edits and deletes drafts, and
  proposes corrections.
- A **deputy** also approves releases that have a way back, within the limits below.
- A **manager** also approves releases with no way back, accepts and rejects corrections, withdraws
  and reinstates releases, invites people, and gives out roles. Only managers see email addresses.
- Nobody takes a name that someone else has.
- An invitation lets nobody in once its sender has been disabled or demoted. It's withdrawn in that
  same step, for good. It belongs to whoever sent it last, and one whose sender was never recorded is
  withdrawn when any manager is disabled or demoted.

### Moves

- A move is safe only if the destination reads every format that the starting release writes.
- A blank counts as unsafe, whether it's in what the start writes or in what the destination reads.

### Approvals

- A way back is a safe move to an older release that has been approved and isn't withdrawn, and may
  skip others. A draft doesn't count, so the first release has none.
- No release is approved on a way back that's withdrawn, or that an accepted correction makes unsafe.
- While an open correction covers a draft's way back, only a manager can approve that draft.
- Only a manager can approve a release with no way back, and they have to say why.
- Only a manager's approval makes a kind of data permanent. A kind is **new** until a release is
  approved while it's listed, and while any is new, only a manager can approve.
- No deputy approves a release that their account added or changed, even if the change was undone
  or made in another role, or is a correction that they ticked as they approved. A manager may.
- A final release is never approved on a way back to a prerelease.
- An approval says truly who gave it, when, and what the newest way back was.
- Nobody approves a release whose declarations or way back have changed since they saw it. No call
  saves an approval without its caller's own review.
- Nobody's press approves a draft that has changed since they saw it, before they've been told so.
  That holds whatever their dialog offered in between, and even if they close it and open it again.
- An approval is refused if a correction has been accepted, or a release withdrawn or reinstated,
  since the approver saw the draft, even if that was undone.
- An approved release is never changed or deleted, and no edit to a kind changes what it says.
  Corrections and withdrawals sit beside what its approval froze and recorded.
- A kind of data that was listed when a release was approved is never renamed or removed.
- The version that first keeps a kind of data never changes.
- Only a manager, or whoever listed a kind of data, removes it.

### Corrections and withdrawals

- Only a manager's decision, on effects that they saw, corrects, withdraws or reinstates a release.
  The effects are each way back that would change, drafts' included, and what each release that a
  correction covers counts as saying now.
- No correction, withdrawal or reinstatement is ever erased, and each says truly who and when.
- A correction covers just the releases in its range that were approved when it was proposed,
  withdrawn or not. It never changes a draft.
- A correction is open until a manager accepts it whole, a manager rejects it, or its author takes it
  back. It's never edited or reopened, and changes no verdict unless it's accepted.
- For each release and kind, the correction that was accepted last is what counts, in every verdict,
  way back, warning, table and new copy.
- Only an approved release is withdrawn, and only a withdrawn one is reinstated.
- A proposal, a rejection, a withdrawal and a reinstatement each have a reason, which isn't blank and
  has up to 500 characters.

### Drafts that are behind

- A draft takes a correction only when someone asks, and only for the kinds that they chose.
- What's saved is the declaration that they were shown, and it never overwrites a newer edit of that
  kind.
- Each is in the history as an edit to the draft, ahead of any approval.

### The register

- A release only names formats that are listed, and a format that a release names stays listed. So
  does a kind or a format that an open or accepted correction names.
- No two releases have the same version, and no two kinds of data have the same name.
- Every change to the register is in the history, under the name of whoever made it. The history is
  never rewritten.
- A save that leaves a draft saying the same changes nothing, in the history or in who may approve it.

## Other rules that a user would notice

- A version is numbers with dots, and perhaps a stage such as `-beta.2`. So 1.10 is newer than 1.9,
  2.0 is the same as 2.0.0, and a prerelease is older than its release. Stages go alphabetically.
- A release is blank for a kind that's listed later, unless that kind has a first version. Older
  releases then count as neither writing nor reading it. A prerelease of that version isn't older.
- A release writes one format for each kind, or says that it writes nothing, which isn't a blank.
- If no format is ticked as read, that's a blank, unless the release writes nothing of that kind.
- Writing a format doesn't count as reading it.
- A move is judged only by what its start writes, and not by what earlier releases left on a device.
- A move that has both unreadable data and a blank is drawn as unreadable.
- The grid shows the newest 8, 16 or 32 releases. The panel beside it can show any move.
- A final release's way back is always a final release, and so is "the approved release before it"
  in its explanation and warnings. A prerelease can go back to either. The grid's verdicts take no
  account of this.
- The way back that's shown is the newest one as things stand today. An approval keeps its own,
  even one to a prerelease that wouldn't count today.
- Releases can be approved in any order, but not until a kind of data is listed.
- An edit to a kind or a format isn't a change to a draft. Nor is a kind's removal, or an edit to the
  release that the draft was copied from.
- If someone can't approve a draft for want of a manager or of a second person, or a developer can't
  remove a kind, the page says why in place of the button.
- An approval is also refused if, since the approver saw the release, its version or summary has
  changed, a kind has been added, renamed or removed, or another release has been approved. Such a
  change doesn't count once it's undone, and nor does one to its declarations. Listing a kind again
  only undoes its removal if it has the same first version.
- An approver is warned of blanks, of a release that can't read what it writes, of an unsafe upgrade
  from the approved release before it, and of a way back that skips that one. They're also warned
  if an upgrade to any newer approved release that isn't withdrawn is unsafe, and told the oldest
  such release and the data at fault. No warning stops an approval.
- A draft's page and its approval dialog name each new kind and its first version, and say that
  approval makes it permanent. They warn if the draft's silence counts as not keeping it, and if
  approved releases would stay blank for it. A new kind alone doesn't call for a reason.
- If a release is approved while someone has its declaration or details form open, the form closes.
  A message stays until they dismiss it, and says that the release was approved and that their
  change wasn't saved, or else that they had no unsaved change. Someone whose approval dialog was
  open is told in the same way that someone else approved it first.
- A withdrawn release keeps its version, its verdicts and its own way back, but is never "Newest
  approved". It's passed over as "the approved release before" another, whose page says so. An
  approver is warned of an unsafe upgrade from each release that was passed over.
- Both ends of a correction's range are approved releases, and it includes the prereleases between
  them. It may say whatever a draft may, including a blank.
- A proposal is refused if each release that it covers already counts as saying that. One that has
  come to change nothing since can still be accepted. Several may be open for the same data, and a
  manager may accept their own.
- A correction doesn't make a kind permanent, so a new one can still be renamed. Someone who has
  become a viewer can't take theirs back.
- A draft's page and its approval dialog name each open correction that covers its way back. That
  doesn't call for a reason, and a new proposal doesn't put a manager's review out of date.
- A decision is also refused if, since the manager saw it, the correction's kind has been renamed, or
  that same release has been withdrawn or reinstated. No other change stops it, if its effects are
  the same.
- For each kind, a draft is compared with the newest approved release that's older than it, and with
  the approved ones before that for as long as they count as saying the same. Withdrawn releases and
  prereleases count. It's **behind** if it says something else, which any of those once counted as
  saying, as frozen or by a superseded correction. Blanks count, and open corrections don't.
- A draft's page and its approval dialog warn of each kind that it's behind on, naming the newest
  release that once said that, and what it counts as saying now. That stops no approval.
- Whoever may edit the draft can use the correction from its page. That's refused if the warning has
  changed or gone since they saw it, so also if another correction now counts.
- In the approval dialog, each such warning has a box, which is unticked whenever the dialog opens. A
  tick only holds for the warning as it was shown. The dialog's way back, other warnings and need for
  a reason are those of the draft with the ticked corrections. They're saved with the approval or not
  at all, and after a refusal the page says that they weren't. If it's approved elsewhere first, the
  page says whether it was frozen with them. Using one doesn't mark the release as corrected.
- A deputy who ticks a box is told why they can't approve, in place of the button, and nothing is
  saved. They can approve without it, or use it on the page and have someone else approve.
- The dialog for accepting a correction labels what it would write and read as proposed.
- A release is marked as corrected once an accepted correction covers it. A move's answer "rests on a
  correction" if what was frozen would give another finding for some kind of data.
- A release that was approved with a way back and now has none is flagged, whatever the cause, and
  even if it's withdrawn. The grid's page leads to all of those, and to all open corrections.
- Where the panel is below the grid, as on a phone, choosing a move scrolls to its explanation.
- A kind can't be removed while any release has a declaration for it. A draft has none if it's blank,
  or writes and reads nothing if it's older than the kind, however it came to say that.
- A format can't be renamed. Names of kinds, and of one kind's formats, have to differ by more than
  their case, the width of their spaces, or invisible characters.
- People can change their own names. Approvals and the history keep the name that was used then,
  and show the present one beside it if that's different.
- People's names have to differ as those of kinds do. Someone who is disabled or only invited still
  holds theirs. A manager whom the settings add is "Release manager", with a number if that's taken.
- A manager can demote or disable anyone else, including another manager. If that withdraws any
  invitations, a message names them, and stays until it's dismissed.
- Someone who has only been invited as a manager isn't one yet, so changing their role withdraws
  nothing. Changing an invitation's role, or asking for a lost link, doesn't change whose it is.
