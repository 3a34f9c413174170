# Reviews

## 2027-01-08, at a4b7aae

I found no unsafe move that's called safe, no lost data, no panic and no way around a role. There are
four small bugs, and some gaps for the owner. The examples start from the tests' sample register,
approved up to 2.0. Ann is a developer, and Dee is a deputy.

### What I tried

- **The built server:** a stranger and a viewer, a repeated call, two managers demoting each other at
  once, a kill and a restart, inviting a member again, odd versions, and names such as `__proto__`,
  `nothing` and `<b>x</b>`.
- **The page, in scenes and in Chromium:** double clicks on Use the correction as the next warning
  moves under the pointer, Cancel and Escape while an approval is on its way, going offline, Back and
  a reload with a dialog open, someone else's change under an open form or a ticked box, bad
  addresses, a phone's width, and random steps as a developer, a deputy and a manager.
- **Size:** 30 kinds, one of which has a new format in every release. With 300 releases, each screen
  and decision takes about a second or less. With 1,000, the grid takes 3 to 4 s, and opening or
  confirming an acceptance or a withdrawal takes 5 to 8 s.

### Bugs, worst first

1. **A save that changes nothing can count as an edit, and bar a deputy from approving.**
   - Input: the manager accepts that 1.2 writes and reads Sketches as svg, and then a second
     correction, back to writing nothing. Ann adds 1.2.1 as a copy of 1.2. Dee, who is offered Review
     and approve, presses Edit for Sketches and then Save, and touches nothing else.
   - Right answer: no line in the history, and Dee can still approve. NOTES.md says "A save that
     changes nothing isn't a change to a draft", and that's what happens if 1.2 was never corrected.
   - What it did: the history gains "dee set Sketches in 1.2.1 to write nothing and read nothing", and
     her button becomes "You added or changed 1.2.1, so someone else has to approve it." A copy of a
     release that was corrected to a blank gets such a line too.
2. **The form for a new kind gives false advice on a choice that can't be changed.**
   - Input: under Data, press Add a kind of data, and read the hint for "First kept by version".
   - Right answer: a correction can fill in an approved release's blank. README.md gives that as the
     way to add a kind that was overlooked, and it works.
   - What it did: it says "Leave this empty and every release starts with a blank, which approved ones
     can never fill in." That steers someone with an overlooked kind to give it a first version, and
     older releases then count as not keeping data that they do keep.
3. **The warning that approved releases would stay blank is missing if only what they read is blank.**
   - Input: Ann adds 2.0.1 as a copy of 2.0, and lists Attachments, with no first version and the
     format files. The manager accepts that 1.0 to 2.0 write files, with nothing ticked as read. Ann
     sets 2.0.1 to write and read files, and the manager opens its approval dialog.
   - Right answer: "Approved releases would stay blank for Attachments", as NOTES.md promises, since
     reading no format is a blank.
   - What it did: it says that Attachments is new and that there's no way back, and has no such warning.
4. **A release with no way back can be approved with a reason that can't be seen.**
   - Input: the manager approves 3.0 with just a left-to-right mark (U+200E) under "Why should it ship
     anyway?". A soft hyphen (U+00AD) passes too.
   - Right answer: a refusal, since they "have to say why". A withdrawal refuses that mark.
   - What it did: 3.0 is approved and frozen, with nothing to read as its reason.

### For the owner to decide

Each of these follows the ticket, NOTES.md or README.md. I saw each happen, and each could hurt someone.
"The Tags correction" says that 2.0 reads Tags only as flat.

1. **A draft's warning goes when a release is approved in between, though its mistake stays.** Ann
   copies 2.0 as 2.0.1 and as 2.0.2, and the Tags correction is accepted, so both are behind. She uses
   it in 2.0.1, which Dee approves. 2.0.2 is now compared only with 2.0.1, so Dee approves it with no
   warning, and then 2.1 with 2.0.2 as its way back. That's the harm that the ticket set out to stop.
2. **Nothing points to a copy that was approved before the correction was accepted.** Ann copies 2.0 as
   2.0.1 and proposes the Tags correction. The manager approves 2.0.1, and then accepts the correction,
   which changes no release's way back. Dee approves 2.1 on a way back to 2.0.1, with no warning.
3. **An edit to what a draft writes ends its warning about what it reads.** While 2.0.1 is behind on
   Tags, Ann sets it to write nested. It still says that it reads nested, and is no longer behind.
4. **Renumbering can turn a blank into a safe move.** Ann saves Sketches as blank in a copy of 2.0, so
   it has no way back. She renumbers it 1.3, which is before that kind's first version. It now counts as
   writing no Sketches, and Dee approves it with a way back to 1.2 and no warning.
5. **A way back ignores what earlier releases left on a device.** With 2.0 withdrawn, a 2.0.1 that reads
   svg Sketches and writes none is approved by Dee with a way back to 1.2, and no warning. A device that
   came through 2.0 has sketches that 1.2 can't open.
6. **A deputy can approve their own work through a colleague's copy.** Dee edits 2.1 so that it has a way
   back, Ann copies it as 2.2, and Dee approves that.
7. **A deputy is offered a box that they can never use.** Ticking Use the correction takes away their
   button, so the ticket's one press is only for managers. This is the open question in NOTES.md.
8. **A deputy can take a name that reads as the manager's.** "Release manager" is accepted with a
   Cyrillic е, with a blank Braille cell (U+2800) for its space, or spelled backward after U+202E. Their
   approvals are recorded under that name, and only managers can look up whose it is.

## 2027-01-08, a second look, at 5eb20e1

I looked where the review above didn't. There are two more bugs, both in the page, and six more gaps.
I found no unsafe move that's called safe, no lost data and no panic. The examples start from the same
register, and Bo is another developer.

### What I tried

- **Open dialogs, in Chromium:** a button that goes and comes back, a hidden tab, 16 ways for two edits
  of one declaration to meet, a format or a draft removed under a form, a late Delete or Take back, and
  being demoted or disabled.
- **Accounts and mail:** an invitation from mail to sign-in, odd addresses, a disabled person's reset
  link, ADMIN_EMAIL set to a member's address, and a relay that's down until a restart or refuses one
  address.
- **Saved data:** registers from the builds at 2c82689 and b41a968, going back to those builds, eight
  kills under four writers, two servers on one folder, and a journal cut short. That's refused after a
  clean stop. After a kill, the store starts with what's left and logs it.
- **Size and odd text:** 300 releases with 220 corrections that each cover them all, where every screen
  that I timed takes under a second. Also the second page of kinds, versions with 17 digits in the
  browser, and names with newlines, emoji or only digits.
- **Not tried:** `stet deploy docker`, out/backup and the last step of `stet release --verify`, whose
  tools weren't installed.

### Bugs, worst first

1. **A deputy's approval isn't refused for a change that arrives as their button comes back.**
   - Input A: Dee opens Review and approve for 2.1. The manager proposes that 2.0 writes Notes as text
     and reads text and markdown, which takes away her button. The manager accepts it, and the button
     returns. She presses Approve and freeze once. This also happens in a scene, with a wait after each
     step.
   - Input B: Dee opens that dialog, and Ann proposes the Tags correction, which takes away her button.
     Dee minimizes the window. Bo sets 2.1 to write Tags as flat, and the manager rejects the
     correction. Dee comes back to a dialog that reads exactly as it first did, and presses once.
   - Right answer: a refusal that tells her to look again. NOTES.md says that an approval is refused if
     a correction has been accepted since the approver saw the draft, and that nobody approves
     declarations that have changed since they saw them. She is refused in A if the correction is of
     1.2, and in B if there's no correction or her window stays in view.
   - What it did: 2.1 is approved and frozen on that press. In A the dialog had at least gained
     "Upgrading from 2.0 is unsafe". In B it gave no sign, and she froze Bo's edit, though the draft
     that she reviewed wrote Tags as nested.
2. **Someone who changed nothing is told that their change wasn't saved.**
   - Input: Ann adds 2.0.1 as a copy of 2.0, and the Tags correction is accepted. Ann presses Edit for
     Tags in 2.0.1, and touches nothing. The manager ticks Use the correction and approves.
   - Right answer: "2.0.1 was approved. You had no unsaved change to Tags.", as NOTES.md promises. She
     gets that if Bo makes the same edit a moment before the approval.
   - What it did: a lasting warning says "2.0.1 was approved, so your change to Tags wasn't saved." She
     also gets that if Bo's edit and the approval both come while her window is minimized.

### For the owner to decide

I saw each of these happen. None breaks a rule as it's written, and each could hurt someone.

1. **A final release gets no warning that its own beta's devices can't upgrade.** With 2.1 approved,
   the manager approves a 2.2-beta that writes Sketches as strokes. Ann copies 2.1 as 2.2, which can't
   read those. Dee approves it from a dialog with no warning. It shows only in the grid and under Older
   releases.
2. **Nothing points to an upgrade that a correction shows to be unsafe.** With 2.1 approved, the manager
   accepts that 2.0 writes Notes as text, which 2.1 can't read. The dialog says "It changes no
   release's way back", nothing is flagged, and Needs attention is empty. The grid does show it.
3. **A second press approves an edit that the dialog never shows.** Bo changes what 2.1 writes while
   Dee's dialog is open. Her first press is refused with "Please check it and try again", but the dialog
   has no declarations, and doesn't say what changed. Her next press freezes his edit.
4. **A disabled manager's invitations still work.** A manager invites their own second address as a
   manager named "Build bot", and is then disabled. The link still makes them a manager. People lists
   the invitation but not who sent it, and the history has no invitations or changes of role.
5. **A developer can change what an accepted correction is about.** The manager accepts that 1.0 to 2.0
   write and read Attachments as files. That kind is still new, so Bo renames it Reminders. The page of
   2.0 now says that the manager accepted "Reminders in 1.0 to 2.0". Only the history has the old name.
6. **A name can imitate "(now …)", with no odd letters.** The first manager renames herself Maria, so
   her approvals read "Release manager (now Maria)". Dee takes exactly that as her name and approves
   2.1. The list of releases then shows the same approver for all five.
