# Notes

## Open questions about the spec

None.

## Rules that must always hold

### Who may see and do what

- Only people whom a manager has invited can sign in, and nobody else sees any of the register.
- A **viewer** sees the whole register and its history, and changes none of it.
- A **developer** also lists kinds of data and their formats, and adds, edits and deletes drafts.
- A **deputy** also approves releases that have a way back, within the limits below.
- A **manager** also approves releases with no way back, invites people, and gives out roles. Only
  managers see email addresses.
- Nobody takes a name that someone else has.

### Moves

- A move is safe only if the destination reads every format that the starting release writes.
- A blank counts as unsafe, whether it's in what the start writes or in what the destination reads.

### Approvals

- A way back is a safe move to an older release that has been approved, and may skip others. A draft
  doesn't count, so the first release has none.
- Only a manager can approve a release with no way back, and they have to say why.
- Only a manager's approval makes a kind of data permanent. A kind is **new** until a release is
  approved while it's listed, and while any is new, only a manager can approve.
- No deputy approves a release that their account added or changed, even if the change was undone
  or made in another role. A manager may.
- A final release is never approved on a way back to a prerelease.
- An approval says truly who gave it, when, and what the newest way back was.
- Nobody approves a release whose declarations or way back have changed since they saw it. No call
  saves an approval without its caller's own review.
- An approved release is never changed or deleted, and no edit to a kind changes what it says.
- A kind of data that was listed when a release was approved is never renamed or removed.
- The version that first keeps a kind of data never changes.
- Only a manager, or whoever listed a kind of data, removes it.

### The register

- A release only names formats that are listed, and a format that a release names stays listed.
- No two releases have the same version, and no two kinds of data have the same name.
- Every change to the register is in the history, under the name of whoever made it. The history is
  never rewritten.

## Other rules that a user would notice

- A version is numbers with dots, and perhaps a stage such as `-beta.2`. So 1.10 is newer than 1.9,
  2.0 is the same as 2.0.0, and a prerelease is older than its release. Stages go alphabetically.
- A release is blank for a kind that's listed later, unless that kind has a first version. Older
  releases then count as neither writing nor reading it. A prerelease of that version isn't older.
- A release writes one format for each kind, or says that it writes nothing, which isn't a blank.
- If no format is ticked as read, that's a blank, unless the release writes nothing of that kind.
- Writing a format doesn't count as reading it.
- A move is judged only by what its start writes, and not by what earlier releases left on a device.
- A move that has both unreadable data and a blank is drawn as unreadable.
- The grid shows the newest 8, 16 or 32 releases. The panel beside it can show any move.
- A final release's way back is always a final release, and so is "the approved release before it"
  in its explanation and warnings. A prerelease can go back to either. The grid's verdicts take no
  account of this.
- The way back that's shown is the newest one as things stand today. An approval keeps its own,
  even one to a prerelease that wouldn't count today.
- Releases can be approved in any order, but not until a kind of data is listed.
- A save that changes nothing isn't a change to a draft. Nor is an edit to a kind or a format, or to
  the release that the draft was copied from.
- If someone can't approve a draft for want of a manager or of a second person, or a developer can't
  remove a kind, the page says why in place of the button.
- An approval is also refused if, since the approver saw the release, its version or summary has
  changed, a kind has been added, renamed or removed, or another release has been approved. A change
  that has been undone again doesn't count, even in its declarations. Listing a kind again only
  undoes its removal if it has the same first version.
- An approver is warned of blanks, of a release that can't read what it writes, of an unsafe upgrade
  from the approved release before it, and of a way back that skips that one. They're also warned
  if an upgrade to any newer approved release is unsafe, and told the oldest such release and the
  data at fault. No warning stops an approval.
- A draft's page and its approval dialog name each new kind and its first version, and say that
  approval makes it permanent. They warn if the draft's silence counts as not keeping it, and if
  approved releases would stay blank for it. A new kind alone doesn't call for a reason.
- If a release is approved while someone has its declaration or details form open, the form closes.
  A message stays until they dismiss it, and says that the release was approved and that their
  change wasn't saved, or else that they had no unsaved change. Someone whose approval dialog was
  open is told in the same way that someone else approved it first.
- A kind can't be removed while any release has a declaration for it. To clear a draft's, save it as
  blank, or as writing nothing if the draft is older than the kind.
- A format can't be renamed. Names of kinds, and of one kind's formats, have to differ by more than
  their case, the width of their spaces, or invisible characters.
- People can change their own names. Approvals and the history keep the name that was used then,
  and show the present one beside it if that's different.
- People's names have to differ as those of kinds do. Someone who is disabled or only invited still
  holds theirs. A manager whom the settings add is "Release manager", with a number if that's taken.
- A manager can demote or disable anyone else, including another manager.
