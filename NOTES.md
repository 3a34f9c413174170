# Notes

## Rules that must always hold

### Who may see and do what

- Only people whom a manager has invited can sign in, and nobody else sees any of the register.
- A **viewer** sees the whole register and its history, and changes none of it.
- A **developer** also lists kinds of data and their formats, adds, edits and deletes drafts, and
  proposes corrections.
- A **deputy** also approves releases, within the limits under Approvals.
- A **manager** also accepts and rejects corrections, withdraws and reinstates releases, invites
  people, and gives out roles. Only managers see email addresses.
- An invitation belongs to whoever sent it last. It's withdrawn for good in the same step that
  disables or demotes them, or any manager if its sender was never recorded.

### Moves and ways back

- A move is safe only if the destination reads every format that the starting release writes. A blank
  in either counts as unsafe.
- A **way back** is a move that's safe by what counts now, to an older release that's approved and
  isn't withdrawn. It may skip others. A final release's way back is never a prerelease.

### Approvals

- Only a manager approves a draft that has no way back, and they have to say why.
- Only a manager approves while an open correction covers the way back, or while any kind of data is
  **new**, which it is until a release is approved while it's listed.
- No deputy approves a release that their account added or changed, even if the change was undone
  or made in another role, or is a correction that they ticked as they approved. A manager may.
- Nobody approves a draft that has changed since they saw it. Every approval takes its caller's own
  review, and a press is refused until they've been told of the change, whatever their dialog offered
  in between, and even if they closed it and opened it again. These count as changes:
  - Unless it's undone: a change to the draft's declarations, version, summary or way back, or a kind
    that's added, renamed or removed. Listing a kind again only undoes its removal if it has the same
    first version.
  - Always: another release's approval, an accepted correction, a withdrawal or a reinstatement.
- An approval says truly who gave it, when, and what the newest way back was then.
- An approved release is never changed or deleted, and no edit to a kind changes what it says.
  Corrections and withdrawals sit beside what its approval froze and recorded.

### Corrections and withdrawals

- Only a manager's decision, on effects that they saw, corrects, withdraws or reinstates a release.
  The effects are each way back that would change, drafts' included, and what each release that a
  correction covers counts as saying now.
- No correction, withdrawal or reinstatement is ever erased, and each says truly who and when.
- A correction covers just the releases in its range that were approved when it was proposed,
  withdrawn or not.
- A correction is open until a manager accepts it whole, a manager rejects it, or its author takes it
  back. It's never edited or reopened.
- For each release and kind, the correction that was accepted last is what counts, in every verdict,
  way back, warning, table and new copy. One that isn't accepted changes no verdict.
- A draft takes a correction only when someone asks, for just the kinds that they chose, and as they
  were shown it. That never overwrites a newer edit of the kind, and is in the history as an edit to
  the draft, ahead of any approval.
- Only an approved release is withdrawn, and only a withdrawn one is reinstated.
- A proposal, a rejection, a withdrawal and a reinstatement each have a reason, which isn't blank and
  has up to 500 characters.

### The register

- No two releases have the same version, and no two kinds of data or people have the same name.
- A release, or a correction that's open or accepted, only names kinds and formats that are listed,
  and those stay listed.
- A kind that was listed when a release was approved is never renamed or removed. Any other is removed
  only by a manager, or by whoever listed it.
- The version that first keeps a kind of data never changes.
- Every change to the register is in the history, under the name of whoever made it. The history is
  never rewritten.
- A save that leaves a draft saying the same changes nothing, in the history or in who may approve it.

## Other rules that a user would notice

### Declarations and the grid

- A version is numbers with dots, and perhaps a stage such as `-beta.2`.
- A release writes one format for each kind, or says that it writes nothing, which isn't a blank.
- If no format is ticked as read, that's a blank, unless the release writes nothing of that kind.
  Writing a format doesn't count as reading it.
- A release that's silent on a kind and numbered below its first version reads none of it. A
  prerelease of that version isn't below it.
- The grid shows the newest 8, 16 or 32 releases. The panel beside it can show any move, and where
  that's below the grid, as on a phone, choosing a move scrolls to it.
- A release is marked as corrected once an accepted correction covers it. A move's answer "rests on a
  correction" if what was frozen would give another finding for some kind of data.
- A release that was approved with a way back and now has none is flagged, whatever the cause, and
  even if it's withdrawn.

### Kinds and formats

- A kind can't be removed while any release has a declaration for it. A draft has none if it says no
  more than silence would, however it came to say that.
- A format can't be renamed.
- If a developer can't remove a kind, the page says why in place of the button.

### Approving

- Releases can be approved in any order.
- A draft isn't anyone's work for their edit to a kind or a format, their removal of a kind, or their
  edit to the release that it was copied from.
- If someone can't approve a draft for want of a manager or of a second person, the page says why in
  place of the button. That includes a deputy who has ticked a correction, until they untick it.
- "The approved release before" another passes over withdrawn releases, and the page says so. For a
  final release, it passes over prereleases too.
- A draft's page and its approval dialog warn of these. No warning by itself stops an approval or
  calls for a reason.
  - Blanks, and a format that it writes and can't read.
  - An unsafe upgrade from the approved release before it, or from a withdrawn one that was passed
    over, and a way back that skips the release before it.
  - An unsafe upgrade to a newer approved release that isn't withdrawn, naming the oldest such
    release and the data at fault.
  - Each new kind, with its first version, and that approval makes it permanent. They add if the
    draft's silence counts as not keeping it, and if approved releases would stay blank for it.
  - Each open correction that covers its way back. A new one doesn't put a manager's review out of
    date.
  - Each kind that it's behind on.
- If a release is approved while someone has its declaration or details form open, the form closes.
  A message stays until they dismiss it, and says that the release was approved and that their
  change wasn't saved, or else that they had no unsaved change. Someone whose approval dialog was
  open is told in the same way that someone else approved it first, and whether it was frozen with
  the corrections that they had ticked.

### Correcting and withdrawing

- Both ends of a correction's range are approved releases, and it includes the prereleases between
  them. It may say whatever a draft may, including a blank.
- A proposal is refused if each release that it covers already counts as saying that. One that has
  come to change nothing since can still be accepted. Several may be open for the same data.
- Someone who has become a viewer can't take their correction back.
- The dialog for accepting a correction labels what it would write and read as proposed.
- A decision is refused if, since the manager saw it, the correction's kind has been renamed, or that
  same release has been withdrawn or reinstated. No other change stops it, if its effects are the
  same.
- A withdrawn release keeps its version, its verdicts and its own way back, but is never "Newest
  approved".

### Drafts that are behind

- In finding whether a draft is behind, withdrawn releases, prereleases, blanks and superseded
  corrections all count. Open corrections don't.
- Whoever may edit the draft can use the correction from its page. That's refused if the warning has
  changed or gone since they saw it, so also if another correction now counts.
- In the approval dialog, each such warning has a box, which is unticked whenever the dialog opens. A
  tick only holds for the warning as it was shown. The dialog's way back, other warnings and need for
  a reason are those of the draft with the ticked corrections. They're saved with the approval or not
  at all, and after a refusal the page says that they weren't.

### Names and people

- Names of people, of kinds and of one kind's formats have to differ by more than their case, the
  width of their spaces, or invisible characters. Someone who is disabled or only invited still holds
  theirs.
- People can change their own names. Approvals and the history keep the name that was used then,
  and show the present one beside it if that's different.
- A manager whom the settings add is "Release manager", with a number if that's taken.
- A manager can demote or disable anyone else, including another manager. If that withdraws any
  invitations, a message names them, and stays until it's dismissed.
- Someone who has only been invited as a manager isn't one yet, so changing their role withdraws
  nothing. Changing an invitation's role, or asking for a lost link, doesn't change whose it is.
