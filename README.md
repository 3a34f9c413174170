# Can We Roll Back

This web app tells a note-taking app's team which older releases could still open what a newer one wrote. Developers list the kinds of data that their app keeps, and record the formats that each release writes and reads. A grid shows which moves between releases are safe, and which data the others would make unreadable.

A release is a *draft* until it's approved, which freezes it. Its approver is told whether it has a *way back*, which is an older, approved release that devices can safely be rolled back to. [NOTES.md](NOTES.md) has the roles and the rules.

## Starting it

Run these from the project's folder. The server saves in data/, and Ctrl-C stops it.

    stet build
    SMTP=log ADMIN_EMAIL=you@example.com ADMIN_PASSWORD=only-for-trying-it tmp/main

1. Open http://127.0.0.1:8080, and sign in as `you@example.com` with the password `only-for-trying-it`. You're the manager.
2. Under **Data**, press **Add a kind of data**, and add `Notes`. On its page, add the formats `text` and `markdown`.
3. Under **Releases**, press **Add a release**, and add version `1.0`. Press **Edit** beside Notes, have it write `text`, tick `text` as read, and save.
4. Press **Review and approve**. A first release has no way back, so give a reason, and press **Approve and freeze**.
5. Add `1.1` in the same way. Have it write `markdown`, and read both formats.
6. Open **Grid**, where each row is the release that a device starts on, and each column is the one that it moves to. The rollback from 1.1 to 1.0 is red, and the panel says "1.1 writes markdown, which 1.0 can't read."
7. Open 1.1 under **Releases**, and edit Notes to write `text`. Its page now says "There's a way back, to 1.0", and you can approve it with no reason.

## Other jobs

- **Invite your team** under People. With `SMTP=log`, the server prints each invitation's link and doesn't mail it.
- **Correct an approved release** from its page, if it turns out to write or read something else. One correction can cover a range of releases, which fills in a kind of data that was overlooked. It counts once a manager accepts it.
- **Update a draft that's behind** a correction by pressing Use the correction on its page. A manager can also tick that as they approve it.
- **Withdraw a release** from its page, so that it's nobody's way back. The grid's page leads to releases that have lost theirs, and to open corrections.
- **Number a hotfix** 2.0.1, and not 2.0-hotfix1. Any suffix makes a prerelease, which is older than 2.0.

## Known limits

- **Declarations are taken on trust.** Nothing here can tell whether a release really writes and reads what its developers said.
- **A move ignores what earlier releases left on a device,** and is judged only by what its start writes.
- **Renumbering a draft** across a kind's first version can turn a blank into writing nothing, or the reverse, and so change its way back with no warning.
- **Some unsafe upgrades get no warning,** though the grid shows them: one from a final release's own beta, and one that a correction reveals between approved releases.
- **A draft can keep a corrected mistake with no warning** if any part of that declaration is edited, or if an approved release in between says something different. A copy that was approved with the mistake needs its own correction, and until then nothing warns of it, or of a draft that says the same.
- **The warning that approved releases would stay blank** for a new kind is missing if only what they read is blank.
- **An approval can be refused twice,** if changes came both before and after its dialog opened. The dialog doesn't say what changed, so close it and read the draft before you press again.
- **A reason for approving with no way back** can be a single invisible mark.
- **"Your change wasn't saved" can be false,** if someone else's edit arrives with the approval that closes an untouched form.
- **A second person isn't always needed.** A deputy can approve a colleague's copy of their own draft, two deputies can approve each other's, and a manager can accept their own correction.
- **A deputy is offered a box to use a correction,** but can't approve with it ticked.
- **A new kind can be renamed** after a correction of it is accepted, and that correction then shows the new name.
- **A name can imitate a colleague's,** with another alphabet, blank or reversing marks, or the words "(now …)". Only managers can see whose each name is, under People.
- **Removing a manager leaves the people who accepted their invitations,** so look through People. Neither that page nor the history says who invited anyone, or who changed a role.
- **An upgrade by itself withdraws no invitation.** Earlier builds didn't record senders, so a link from a manager who was removed before the upgrade can work for up to a week. Withdraw it under People.
- **A very large register is slow.** With 300 releases, a screen or a decision takes about a second or less. With 1,000, the grid takes 3 to 4 seconds, and a decision 5 to 8.

## What's proved

These hold for every input. The page and the server work out their answers with the same code, in share/, and what's said of saving covers every change that the server can make.

### Moves and ways back

- A move is called safe exactly when, for every kind of data, the destination reads what the start writes, and neither is blank. It's called unreadable if the destination's stated formats leave one out, and otherwise blank. Exactly the kinds at fault are named.
- What a release hasn't declared is blank, unless its numbers are lower than the kind's first version. It then counts as writing nothing.
- Versions go by their numbers, so 1.10 is newer than 1.9, and 2.0 is 2.0.0. A prerelease is older than its release, and stages go alphabetically and then by number.
- A release's way back is the newest older, approved release that isn't withdrawn and is safe to move to, whenever there is one. A final release's is always final.

### Approvals

- An approval is refused unless what the approver was shown still matches the draft, the kinds of data and the way back, and no correction has been accepted or release withdrawn or reinstated since. Nothing else saves an approval.
- With that up to date, and some kind of data listed, a manager can approve any draft. With no way back, they have to give a reason.
- A deputy can too, but exactly when the draft has a way back that no open correction covers, no kind is new, they've ticked no correction, and the history doesn't show that they added or changed it. Nobody else can approve.
- An approval freezes what they saw, and changes no other release. It records who gave it, when, their note, and the way back at that time.
- An approved release is never changed or deleted, and no edit to a kind changes what it says. A new kind, a correction or a withdrawal can still take away its way back.

### Corrections and withdrawals

- A release counts as saying what the last correction that was accepted for that kind says, or else what was frozen.
- Only a manager accepts or rejects a correction, or withdraws or reinstates a release, and only its author takes a correction back. Each step records who and when, and is never erased or edited.
- An acceptance, a withdrawal or a reinstatement applies to just what was chosen. It's refused unless the manager was shown exactly the ways back that it changes, and what each release that a correction covers counted as saying.
- A correction starts open, covers only releases that were approved then, and is never reopened. Only an approved release is withdrawn, and only a withdrawn one is reinstated.

### Drafts

- A draft is called *behind* on a kind exactly when it says what an older, approved release no longer counts as saying but once did, and every approved release between them says what that one does now. The warning has the newest such release, and what it says now.
- Using a correction saves just the chosen kinds, as their warnings showed them, and is refused unless the draft still says what those were about.
- Nothing else changes what a draft has saved about a kind, apart from someone's edit of that kind. A removed kind takes an entry with it only if that said no more than silence.
- A save of what a draft already says about a kind changes nothing.

### Kinds, roles and the history

- A kind's first version never changes. A kind that was listed at an approval is never renamed or removed, and any other is removed only by a manager or the author of its first line in the history.
- A release, or a correction that's open or accepted, only names kinds and formats that are listed. No kind, release or correction changes its id.
- A viewer changes nothing in the register, and only a manager sets someone else's name.
- Every change to the register adds a line to the history under its author's name, and no line is ever edited or removed.

### Where the proofs stop

- They end at what a function returns, so they don't cover what the page draws or sends.
- They take the declarations, the kinds and their first versions as true, and the caller's id and role from sign-in.
- They trust Stet's store and libraries, and say nothing about a call that panics or a disk that fails.
- They cover this build's changes. Of rows that another build saved, a start checks only the ids and the listed formats.
- What's said of drafts that are behind relies on the check that no version is listed twice, and on looking up what a release was frozen with, which is only tested.

## What's checked on every change

No version or kind is listed twice, nobody takes someone else's name, no invitation outlasts its recorded sender's time as a manager, and a draft that still says the same gains no line in the history. These aren't proved, but a change that broke one wouldn't be saved.

## What's only tested

- **The page** is only tested. That includes all that it shows and offers, that it sends what it showed and what was chosen, and that it refuses a press if the draft has changed.
- **Accounts** are only tested. That includes signing in, that strangers and disabled people see nothing, that only managers invite people, give out roles or see addresses, and that a removed manager's links let nobody in.
- **Text** is only tested for what counts as a version, as a name or version that's already listed, and as a blank reason.
- **Corrections** are only tested for which releases are in a range, that a proposal which changes nothing is refused, that a decision on the right effects goes through, and that a new copy starts from what counts.
- **Using a correction** is only tested to work from a draft's page, to be refused once another correction counts, and to save nothing if its approval is refused.
- **Other edits** are only tested to be saved as they were asked for, and to be refused from a screen that's out of date.
- **The history** is only tested for what each line says and their order, including that a kind's first line is its listing.
- **Faults and size** are tested with lost replies, crashes, a sample of each race's orders, and a register of 300 releases.

src/agreement.tests also compares the server with a plain version of the rules, on generated steps by each role, from screens that are behind, and three at a time.

## Working on it

Use `stet run --watch` and `stet test`, which need Node 22.15 or later. A few tests need Chromium too. A change has to pass `stet prove --thorough` and `stet test --thorough --scripts`. [AGENTS.md](AGENTS.md) says where to start reading, and what a change has to keep to.

### Stet's parts

Every table, including the grid, is an extra/data_table. The dialogs, toasts, tooltips and menus are Stet's widgets. These might have fitted, and were left out:

- data_table's spreadsheet `grid`, since a move is chosen and never edited, copied or pasted.
- combobox's `MultiSelect` for what a release reads. Checkboxes also show the formats that it *doesn't* read, which are what make a move unsafe.
- data_table's `is_paged: false` for a decision's effects, since its columns were cut off on a phone. They're in one page that scrolls.
- extra/sortable, since releases go in the order of their versions.
- tabs, since an approver should see all of a release at once.

## Putting it online

Stet's pages are experimental.

A register that was saved before there were corrections and withdrawals opens as it is. Once it has one of those, a build from before them won't open it. The same goes for the senders of invitations, which earlier builds didn't record. Read about those under Known limits before you upgrade.

For a hosting service, run `stet release --verify --target x86_64-linux-gnu` and then `stet deploy docker`, which adds a Dockerfile and out/backup. Ship everything in out/, and give it these settings. `stet doc DEPLOY BACKUPS` has the rest.
- HOST=0.0.0.0 serves other machines, and PORT is 8080 by default. HOSTS lists the names that people call it by, separated by commas, such as notes.example.com or a router's nas.lan or nas.fritz.box. The server refuses any other, apart from an address or a local name such as localhost.
- STET_BEHIND_PROXY=https says that a proxy in front of it handles TLS. With no proxy, as on a local network, set it to `none`. Passwords and cookies then travel unencrypted.
- DATA is the folder that it saves in, which has to be on a disk that lasts. After the first start, set DATA_THERE=1, so that it won't start empty if that disk is missing. Back it up with `out/backup --from FOLDER --to NEW_FOLDER`, and never with cp.
- ADMIN_EMAIL and ADMIN_PASSWORD add a manager. Use an address that's yours, since its mail can reset the password. If no manager can sign in, a new address adds another.
- SMTP is the mail relay's HOST:PORT, and SMTP_LOGIN is user:password@HOST if it needs a login. MAIL_FROM is the sender's address, and SITE_URL is where a mail's links lead.
