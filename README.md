# Can We Roll Back

This web app tells a note-taking app's team which older releases could still open what a newer one wrote. Developers list the kinds of data that their app keeps, and record the formats that each release writes and reads. A grid shows which moves between releases are safe, and which data the others would make unreadable.

A release is a *draft* until it's approved, which freezes it. Its approver is told whether it has a *way back*, which is an older, approved release that devices can safely be rolled back to. [NOTES.md](NOTES.md) has the roles and the rules.

## Starting it

Run these from the project's folder. The server saves in data/, and Ctrl-C stops it.

    stet build
    SMTP=log ADMIN_EMAIL=you@example.com ADMIN_PASSWORD=only-for-trying-it tmp/main

1. Open http://127.0.0.1:8080, and sign in as `you@example.com` with the password `only-for-trying-it`. You're the manager.
2. Under **Data**, press **Add a kind of data**, and add `Notes`. On its page, add the formats `text` and `markdown`.
3. Under **Releases**, press **Add a release**, and add version `1.0`. Press **Edit** beside Notes, have it write `text`, tick `text` as read, and save.
4. Press **Review and approve**. A first release has no way back, so give a reason, and press **Approve and freeze**.
5. Add `1.1` in the same way. Have it write `markdown`, and read both formats.
6. Open **Grid**, where each row is the release that a device starts on, and each column is the one that it moves to. The rollback from 1.1 to 1.0 is red, and the panel says "1.1 writes markdown, which 1.0 can't read."
7. Open 1.1 under **Releases**, and edit Notes to write `text`. Its page now says "There's a way back, to 1.0", and you can approve it with no reason.

## Other jobs

- **Invite your team** under People. With `SMTP=log`, the server prints each invitation's link and doesn't mail it.
- **Correct an approved release** from its page, if it turns out to write or read something else. One correction can cover a range of releases, which fills in a kind of data that was overlooked. It counts once a manager accepts it.
- **Update a draft that's behind** a correction by pressing Use the correction on its page. A manager can also tick that as they approve it.
- **Withdraw a release** from its page, so that it's nobody's way back. The grid's page leads to releases that have lost theirs, and to open corrections.
- **Number a hotfix** 2.0.1, and not 2.0-hotfix1. Any suffix makes a prerelease, which is older than 2.0.

## Known limits

- The search for a draft that's behind ends at an approved release that says something different. A copy that was approved with the mistake needs a correction of its own, and until then nothing warns of it, or of a draft that says the same.
- People who accepted a manager's invitations stay when that manager is removed, so look through People.
- A name can pass for a colleague's by using letters from another alphabet. People shows managers whose each name is.

## What's proved

The page and the server work out their answers with the same code, in share/. These are proved of it:

- A move is called safe exactly when, for every kind of data, the destination reads what the start writes, and neither of those is blank.
- It's called unreadable exactly when the destination says what it reads of some kind, and that leaves out what the start writes. Any other unsafe move is called blank.
- The kinds of data that are named as unreadable, or as blank, are exactly those that are, and an unsafe move always has one.
- What a release hasn't declared is blank, unless its numbers are lower than those of the version that first keeps the kind. Only then does it count as writing nothing.
- Versions go by the numbers in their text, with a missing one as 0. Then a prerelease is older than its release, and stages go alphabetically and then by number.
- A release has a way back exactly when a move to some older, approved release that isn't withdrawn is safe, and for a final release that has to be a final one too. It's the newest of those. That relies on the server's sending the whole register, newest first, which is proved too.
- What a release counts as saying about a kind comes from the correction that was accepted last for the two, or else is what was frozen. A correction that isn't accepted changes nothing, and none changes a draft. The register that the server sends and judges by has each release as it counts.
- A draft is called behind on a kind exactly when it says what an older, approved release used to count as saying and no longer does, and every approved release between them says what that one does now. The warning has the newest such release, and what it says now. That relies on the check that no version is listed twice.

An approval comes with a *review*, which is what the approver was shown. These are proved of approving, and so is that nothing else saves an approval or makes up a review:

- It's refused unless the review matches the draft, as that would be with any ticked corrections. That covers its version, its summary, its way back, every kind of data with its first version, and what it says about each.
- It's refused if a correction has been accepted, or a release withdrawn or reinstated, since the review.
- A manager can approve any draft if their review and ticks are up to date and some kind of data is listed. With no way back, they also need a reason.
- So can a deputy, if the draft has a way back that no open correction covers, no kind is new, they've ticked nothing, and they haven't added or changed the draft.
- It freezes the declarations that they saw, records the way back that they saw and their note, and changes no other release.

These are proved of using a correction in a draft, whether from its page or with an approval:

- Each chosen kind is saved as its warning showed, and no other kind or release changes.
- It's refused unless the draft still says what that warning was about.
- Nothing else changes what a draft has saved about a listed kind, apart from someone's edit of one kind. A save of what it already says about that kind changes nothing at all. But renumbering a draft across a kind's first version can still turn a blank into writing nothing, or the reverse, and so change its way back.

A manager is shown the *effects* before they accept a correction, or withdraw or reinstate a release. These are proved of those decisions, and so is that nothing else makes one or makes up its effects:

- A decision is refused unless they were shown exactly the releases whose way back it changes, each with the old and the new. For a correction, they also have to be shown what each release that it covers counted as saying.
- It applies to just the correction or the release that they chose.

These are proved of every change that the server can save:

- Only a manager can approve a release with no way back, and only with a reason. Approving any other takes a deputy or a manager.
- Only a manager's approval makes a kind of data permanent.
- Only a manager approves on a way back that an open correction covers.
- No release is approved on a way back that's withdrawn, or that's unsafe by what counts then.
- No deputy approves a release that their account added or changed, going by the history, or changes it as they approve.
- A final release is never approved on a way back to a prerelease.
- A kind is removed only by a manager, or by the author of the first line in its history.
- An approval records the account that gave it and its name at the time, when that was, and the newest way back among the releases that were saved then.
- An approval changes what a draft says only by corrections that it's behind on.
- An approved release is never changed or deleted, and no edit to a kind of data changes what it says. A new kind, a correction or a withdrawal can still take away its way back. The kinds that were listed at its approval are never renamed or removed, and no kind's first version ever changes.
- Only a manager accepts or rejects a correction, or withdraws or reinstates a release. Only its author takes a correction back. Each step records the account that took it, its name at the time, and when that was.
- A correction starts open, covers only releases that were approved then, and is never erased, edited or reopened.
- Only an approved release is withdrawn, and only a withdrawn one is reinstated. Neither step is ever erased or edited.
- A kind, a release or a correction is saved under its own id, and that never changes.
- A release, or a correction that's open or accepted, only names kinds and formats that are listed, and those stay listed.
- A viewer changes nothing in the register, and only a manager can set someone else's name.
- Every change to a kind, a release or a correction, and every withdrawal or reinstatement, adds a line to the history under its author's name, and no line is ever edited or removed. A kind's removal has just its own line, though it also clears a draft's entry that said no more than silence.

### Where the proofs stop

- They end at what a function returns. That the page draws those answers, and sends the review, the warnings or the effects that it showed and that were chosen, is only tested. So is that it refuses a press once, and says why, if the draft has changed under an open dialog.
- They take the declarations, the list of kinds and each kind's first version as true. Any developer or deputy can write those. A deputy can approve a colleague's copy of a draft that they wrote, and two deputies can approve each other's drafts. A manager can accept their own correction.
- They take the caller's id and role from sign-in. That only a manager can invite people or give out roles is only tested.
- They trust Stet's store and libraries. They say nothing about a call that panics or a disk that fails.
- They cover this build's changes, and not rows that another build saved. Of these rules, a start checks only the ones on ids and on listed formats.
- Looking up what a corrected release was frozen with is only tested. The page shows that, and every rule about being behind relies on it.
- A reason for approving with no way back only has to be more than spaces, so one invisible mark can pass.

## What's checked on every change

No version or kind is listed twice, nobody takes someone else's name, no invitation outlasts its recorded sender's time as a manager, and a draft that still says the same gains no line in the history. A change that broke one of those wouldn't be saved. The rules that are proved of every change are also checked as each is saved.

## What's only tested

- Which texts count as versions, and which versions or names count as already listed.
- Which releases are in a correction's range, that a proposal which changes nothing is refused, and which reasons count as blank.
- That the page foresees a decision's effects rightly, and that a decision on the right effects is accepted.
- That a new copy starts from what counts.
- That Use the correction on a draft's page works when its warning is up to date, and is refused once another correction counts.
- That a refused approval saves none of its ticked corrections.
- That a permitted change, other than an approval or the use of a correction, is saved as it was asked for, and what the history says about any change, including that a kind's first line is its listing, and that each ticked correction has a line ahead of the approval's.
- That an edit or the deletion of a draft, a kind or a format is refused from a screen that's out of date.
- That an invitation's sender is recorded, that one with none is withdrawn with any manager, and that a withdrawn link lets nobody in.
- Signing in, that strangers and people who have been disabled see nothing, and that only managers see email addresses.
- All that the page shows, including an approver's other warnings, which boxes are ticked, which releases are marked or flagged, which buttons it offers, what it says when an approval closes an open form, and the present name of an author who has changed theirs.
- What happens in races, lost replies, crashes and a register of 300 releases. A race is tried in a sample of its orders.

src/agreement.tests also compares the server with a plain version of the rules, on generated steps by each role, from screens that are behind, and three at a time.

Nothing here can tell whether a release really writes and reads what its developers declared.

## Working on it

Use `stet run --watch` and `stet test`, which need Node 22.15 or later. A few tests need Chromium too. A change has to pass `stet prove --thorough` and `stet test --thorough --scripts`. [AGENTS.md](AGENTS.md) says where to start reading, and what a change has to keep to.

### Stet's parts

Every table, including the grid, is an extra/data_table. The dialogs, toasts, tooltips and menus are Stet's widgets. These might have fitted, and were left out:

- data_table's spreadsheet `grid`, since a move is chosen and never edited, copied or pasted.
- combobox's `MultiSelect` for what a release reads. Checkboxes also show the formats that it *doesn't* read, which are what make a move unsafe.
- data_table's `is_paged: false` for a decision's effects, since its columns were cut off on a phone. They're in one page that scrolls.
- extra/sortable, since releases go in the order of their versions.
- tabs, since an approver should see all of a release at once.

## Putting it online

Stet's pages are experimental.

A register that was saved before there were corrections and withdrawals opens as it is. Once it has one of those, a build from before them won't open it. The same goes for the senders of invitations, which earlier builds didn't record. Disabling or demoting any manager withdraws every invitation that has none. If a manager left shortly before the upgrade, withdraw theirs under People yourself.

For a hosting service, run `stet release --verify --target x86_64-linux-gnu` and then `stet deploy docker`, which adds a Dockerfile and out/backup. Ship everything in out/, and give it these settings. `stet doc DEPLOY BACKUPS` has the rest.
- HOST=0.0.0.0 serves other machines, and PORT is 8080 by default. HOSTS lists the names that people call it by, separated by commas, such as notes.example.com or a router's nas.lan or nas.fritz.box. The server refuses any other, apart from an address or a local name such as localhost.
- STET_BEHIND_PROXY=https says that a proxy in front of it handles TLS. With no proxy, as on a local network, set it to `none`. Passwords and cookies then travel unencrypted.
- DATA is the folder that it saves in, which has to be on a disk that lasts. After the first start, set DATA_THERE=1, so that it won't start empty if that disk is missing. Back it up with `out/backup --from FOLDER --to NEW_FOLDER`, and never with cp.
- ADMIN_EMAIL and ADMIN_PASSWORD add a manager. Use an address that's yours, since its mail can reset the password. If no manager can sign in, a new address adds another.
- SMTP is the mail relay's HOST:PORT, and SMTP_LOGIN is user:password@HOST if it needs a login. MAIL_FROM is the sender's address, and SITE_URL is where a mail's links lead.
