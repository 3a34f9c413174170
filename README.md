# Can We Roll Back

A register of storage formats, which tells a note-taking app's team which older releases could still open what a newer one wrote. Developers list the kinds of data that the app keeps, and record what each release writes and reads. A grid shows which moves between releases are safe, and which data the others would make unreadable. A release manager approves each release knowing whether it has a way back, and that freezes it. [NOTES.md](NOTES.md) has the roles, the rules and the open questions.

## Starting it

    stet build
    SMTP=log ADMIN_EMAIL=you@example.com ADMIN_PASSWORD=… tmp/main

Open http://127.0.0.1:8080 and sign in with those, which makes you the manager. Invite your team under People. With `SMTP=log`, each invitation's link is printed and not mailed. Then list your kinds of data under Data, and add releases.

To work on it, use `stet run --watch` and `stet test`, which need Node 22.15 or later. A change has to pass `stet prove --thorough` and `stet test --thorough --scripts`.

Start reading at share/safety.stet, which judges a move, and share/review.stet, which finds a way back. The server is in src/, where rules.stet has what every change must follow, and access.stet and approving.stet say who may do what. The page is in site/.

## What's proved

- A move is called safe exactly when, for every kind of data, the destination reads what the start writes, and neither of those is blank.
- A release has a way back exactly when a move to some older, approved release is safe.

These are proved for every mutation:

- Only a manager can approve a release with no way back, and only with a reason. Approving any other takes a deputy or a manager.
- An approval records who gave it, when, and the way back as it then was.
- An approved release is never changed or deleted. The kinds of data that were listed at its approval are never renamed or removed, and no kind's first version ever changes.
- A viewer changes nothing in the register.
- Every change to a kind or a release adds a line to the history under its author's name, and no line is ever edited or removed.

## What's checked on every change

A release only names formats that are listed, no version or kind is listed twice, and only a manager can set someone else's name. A change that broke one of these wouldn't be saved.

## What's only tested

- Which of two versions is older. The proofs rely on that, both for a way back and for whether a release is too old to keep a kind of data.
- That the way back that's shown is the newest one.
- That a permitted change is saved as it was asked for, and what the history says about it.
- That an approval, an edit or the deletion of a draft or a kind is refused from a screen that's out of date.
- Signing in, that strangers see nothing, and that only managers see email addresses.
- All that the page shows, and what happens in races, lost replies, crashes and a register of 300 releases.

Nothing here can tell whether a release really writes and reads what its developers declared.

## Stet's parts

Every table, including the grid, is an extra/data_table. The dialogs, toasts, tooltips and menus are Stet's widgets. These might have fitted, and were left out:

- data_table's spreadsheet `grid`, since a move is chosen and never edited, copied or pasted.
- combobox's `MultiSelect` for what a release reads. Checkboxes also show the formats that it *doesn't* read, which are what make a move unsafe.
- extra/sortable, since releases go in the order of their versions.
- tabs, since an approver should see all of a release at once.

## Putting it online

Stet's pages are experimental.

For a hosting service, run `stet release --verify --target x86_64-linux-gnu` and then `stet deploy docker`, which adds a Dockerfile and out/backup. Ship everything in out/, and give it these settings. `stet doc DEPLOY BACKUPS` has the rest.
- HOST=0.0.0.0 serves other machines, and PORT is 8080 by default. HOSTS lists the names that people call it by, separated by commas, such as notes.example.com or a router's nas.lan or nas.fritz.box. The server refuses any other, apart from an address or a local name such as localhost.
- STET_BEHIND_PROXY=https says that a proxy in front of it handles TLS. With no proxy, as on a local network, set it to `none`. Passwords and cookies then travel unencrypted.
- DATA is the folder that it saves in, which has to be on a disk that lasts. After the first start, set DATA_THERE=1, so that it won't start empty if that disk is missing. Back it up with `out/backup --from FOLDER --to NEW_FOLDER`, and never with cp.
- ADMIN_EMAIL and ADMIN_PASSWORD add a manager. Use an address that's yours, since its mail can reset the password. If no manager can sign in, a new address adds another.
- SMTP is the mail relay's HOST:PORT, and SMTP_LOGIN is user:password@HOST if it needs a login. MAIL_FROM is the sender's address, and SITE_URL is where a mail's links lead.
