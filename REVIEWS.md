# Reviews

## 2027-01-08, at a4b7aae

I found no unsafe move that's called safe, no lost data, no panic and no way around a role. There are
four small bugs, and some gaps for the owner. The examples start from the tests' sample register,
approved up to 2.0. Ann is a developer, and Dee is a deputy.

### What I tried

- **The built server:** a stranger and a viewer, a repeated call, two managers demoting each other at
  once, a kill and a restart, inviting a member again, odd versions, and names such as `__proto__`,
  `nothing` and `<b>x</b>`.
- **The page, in scenes and in Chromium:** double clicks on Use the correction as the next warning
  moves under the pointer, Cancel and Escape while an approval is on its way, going offline, Back and
  a reload with a dialog open, someone else's change under an open form or a ticked box, bad
  addresses, a phone's width, and random steps as a developer, a deputy and a manager.
- **Size:** 30 kinds, one of which has a new format in every release. With 300 releases, each screen
  and decision takes about a second or less. With 1,000, the grid takes 3 to 4 s, and opening or
  confirming an acceptance or a withdrawal takes 5 to 8 s.

### Bugs, worst first

1. **A save that changes nothing can count as an edit, and bar a deputy from approving.**
   - Input: the manager accepts that 1.2 writes and reads Sketches as svg, and then a second
     correction, back to writing nothing. Ann adds 1.2.1 as a copy of 1.2. Dee, who is offered Review
     and approve, presses Edit for Sketches and then Save, and touches nothing else.
   - Right answer: no line in the history, and Dee can still approve. NOTES.md says "A save that
     changes nothing isn't a change to a draft", and that's what happens if 1.2 was never corrected.
   - What it did: the history gains "dee set Sketches in 1.2.1 to write nothing and read nothing", and
     her button becomes "You added or changed 1.2.1, so someone else has to approve it." A copy of a
     release that was corrected to a blank gets such a line too.
2. **The form for a new kind gives false advice on a choice that can't be changed.**
   - Input: under Data, press Add a kind of data, and read the hint for "First kept by version".
   - Right answer: a correction can fill in an approved release's blank. README.md gives that as the
     way to add a kind that was overlooked, and it works.
   - What it did: it says "Leave this empty and every release starts with a blank, which approved ones
     can never fill in." That steers someone with an overlooked kind to give it a first version, and
     older releases then count as not keeping data that they do keep.
3. **The warning that approved releases would stay blank is missing if only what they read is blank.**
   - Input: Ann adds 2.0.1 as a copy of 2.0, and lists Attachments, with no first version and the
     format files. The manager accepts that 1.0 to 2.0 write files, with nothing ticked as read. Ann
     sets 2.0.1 to write and read files, and the manager opens its approval dialog.
   - Right answer: "Approved releases would stay blank for Attachments", as NOTES.md promises, since
     reading no format is a blank.
   - What it did: it says that Attachments is new and that there's no way back, and has no such warning.
4. **A release with no way back can be approved with a reason that can't be seen.**
   - Input: the manager approves 3.0 with just a left-to-right mark (U+200E) under "Why should it ship
     anyway?". A soft hyphen (U+00AD) passes too.
   - Right answer: a refusal, since they "have to say why". A withdrawal refuses that mark.
   - What it did: 3.0 is approved and frozen, with nothing to read as its reason.

### For the owner to decide

Each of these follows the ticket, NOTES.md or README.md. I saw each happen, and each could hurt someone.
"The Tags correction" says that 2.0 reads Tags only as flat.

1. **A draft's warning goes when a release is approved in between, though its mistake stays.** Ann
   copies 2.0 as 2.0.1 and as 2.0.2, and the Tags correction is accepted, so both are behind. She uses
   it in 2.0.1, which Dee approves. 2.0.2 is now compared only with 2.0.1, so Dee approves it with no
   warning, and then 2.1 with 2.0.2 as its way back. That's the harm that the ticket set out to stop.
2. **Nothing points to a copy that was approved before the correction was accepted.** Ann copies 2.0 as
   2.0.1 and proposes the Tags correction. The manager approves 2.0.1, and then accepts the correction,
   which changes no release's way back. Dee approves 2.1 on a way back to 2.0.1, with no warning.
3. **An edit to what a draft writes ends its warning about what it reads.** While 2.0.1 is behind on
   Tags, Ann sets it to write nested. It still says that it reads nested, and is no longer behind.
4. **Renumbering can turn a blank into a safe move.** Ann saves Sketches as blank in a copy of 2.0, so
   it has no way back. She renumbers it 1.3, which is before that kind's first version. It now counts as
   writing no Sketches, and Dee approves it with a way back to 1.2 and no warning.
5. **A way back ignores what earlier releases left on a device.** With 2.0 withdrawn, a 2.0.1 that reads
   svg Sketches and writes none is approved by Dee with a way back to 1.2, and no warning. A device that
   came through 2.0 has sketches that 1.2 can't open.
6. **A deputy can approve their own work through a colleague's copy.** Dee edits 2.1 so that it has a way
   back, Ann copies it as 2.2, and Dee approves that.
7. **A deputy is offered a box that they can never use.** Ticking Use the correction takes away their
   button, so the ticket's one press is only for managers. This is the open question in NOTES.md.
8. **A deputy can take a name that reads as the manager's.** "Release manager" is accepted with a
   Cyrillic е, with a blank Braille cell (U+2800) for its space, or spelled backward after U+202E. Their
   approvals are recorded under that name, and only managers can look up whose it is.
