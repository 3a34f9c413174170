# Notes

## Open questions about the spec

1. **Who approves a release that does have a way back?** The spec says that the manager approves
   each release, and also that *only* the manager can approve one with no way back, which hints that
   someone else may approve the rest. Here developers can't approve anything. A manager may name
   deputies, who can approve a release only if it has a way back. With no deputies, the manager
   approves each release.
2. **What is a way back?** Here it's a safe move to any older release that has been approved, and
   not only to the one just before. A draft doesn't count, since it can still change and may never
   ship. So the first release has no way back.
3. **What do frozen releases say about a kind of data that's listed later?** They're blank for it,
   so every move from or to them turns unsafe. That's right for data that was overlooked, but not
   for a new feature's. So whoever lists a kind may say which version first keeps it. Older releases
   then count as neither writing nor reading it.

## Rules that must always hold

### Who may see and do what

- Only people whom a manager has invited can sign in, and nobody else sees any of the register.
- A **viewer** sees the whole register and its history, and changes none of it.
- A **developer** also lists kinds of data and their formats, and adds, edits and deletes drafts.
- A **deputy** also approves releases that have a way back.
- A **manager** also approves releases with no way back, invites people, and gives out roles. Only
  managers see email addresses.

### Moves

- A move is safe only if the destination reads every format that the starting release writes.
- A blank counts as unsafe, whether it's in what the start writes or in what the destination reads.

### Approvals

- Only a manager can approve a release with no way back, and they have to say why.
- An approval says truly who gave it, when, and what the way back was.
- Nobody approves a release whose declarations or way back have changed since they saw it.
- An approved release is never changed or deleted.
- A kind of data that was listed when a release was approved is never renamed or removed.
- The version that first keeps a kind of data never changes.

### The register

- A release only names formats that are listed, and a format that a release names stays listed.
- No two releases have the same version, and no two kinds of data have the same name.
- Every change to the register is in the history, under the name of whoever made it. The history is
  never rewritten.
