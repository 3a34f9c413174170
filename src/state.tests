// These tests break each rule in rules.stet on purpose. The mutations never do, so nothing else
// would notice if a rule were weakened or removed.
import server/password_reset
import ../share/register { Format, Name, Writes }

// Notes have two formats. Releases 1.0 and 1.1 write and read the first, and 2.0 the second. Only
// 1.0 has been approved.
fn sample_state() -> State {
  var sample = State {}
  sample.names.insert("ann", "Ann")
  sample.history.insert(("notes", "first"), event_by("bo", "Bo"))
  sample.kinds.insert("notes", Kind {
    id: "notes",
    name: "Notes",
    formats: [Format { name: "v1" }, Format { name: "v2" }],
  })

  sample.releases.insert("1.0", using("1.0", "v1"))
  sample.releases.insert("1.1", using("1.1", "v1"))
  sample.releases.insert("2.0", using("2.0", "v2"))
  force_approval(edit sample, "1.0", by_ann(none))
  sample
}

fn event_by(author_id: Str, author_name: Str) -> Event {
  Event { author_id, author_name, at: Moment.epoch(), text: "changed something" }
}

fn by_ann(way_back: Version?) -> Approval {
  Approval {
    approver_id: "ann",
    approver_name: "Ann",
    at: Moment.epoch(),
    way_back,
    note: "It's worth it.",
    kind_ids: ["notes"],
  }
}

fn force_approval(edit db: State, id: Str, approval: Approval) {
  _ = db.releases.update(id, release => { release.approval = approval })
}

fn using(version: Version, format: Name) -> Release {
  var release = Release { id: version, version }
  release.declarations["notes"] = Declaration { writes: :format(format), reads: [format] }
  release
}

// Returns the rule that Ann would break by making this edit in this role, if there is one. Unless
// `is_recorded` is false, each row that she changes gets its line in the history.
fn broken_by(
  role: Role,
  before: State = sample_state(),
  is_recorded: Bool = true,
  make_edit: fn(edit State),
) -> Text? {
  var after = copy before, tx = saved_state.fake_tx("ann", Moment.epoch(), role.rank())
  make_edit(edit after)
  for id in ["notes", "settings", "1.0", "1.1", "2.0", "next", "fix"] {
    is_changed = after.kinds.get(id) != before.kinds.get(id)
      or after.releases.get(id) != before.releases.get(id)
      or after.corrections.get(id) != before.corrections.get(id)
      or after.withdrawals.get(id) != before.withdrawals.get(id)
    if is_changed and is_recorded { after.history.insert((id, "new"), event_by("ann", "Ann")) }
  }

  saved_state.run_rules(before, after, edit tx)
  tx.broken_rule.map(rule => "{rule.text()}")
}

test "only a manager can set someone else's name" {
  rule = "only a manager can set someone else's name"
  expect broken_by(:viewer, db => db.names.put("ann", "Annie")) is none
  expect broken_by(:deputy, db => db.names.put("bo", "Bo")) == rule
  expect broken_by(:manager, db => db.names.put("bo", "Bo")) is none
}

test "nobody takes a name that looks like someone else's" {
  expect broken_by(:viewer, db => db.names.put("ann", "ANN")) is none
  expect broken_by(:manager, db => db.names.put("bo", "ANN "))
    == "nobody takes a name that looks like someone else's"
}

test "an invitation belongs to whoever sent it" {
  expect broken_by(:manager, db => db.inviters.put("cy", "ann")) is none
  expect broken_by(:manager, db => db.inviters.put("cy", "bo"))
    == "an invitation belongs to whoever sent it"
}

test "no invitation outlasts its sender's time as a manager" {
  var tx = saved_state.fake_tx("ann", Moment.epoch(), Role.manager.rank()), saved = sample_state()
  (role, is_disabled) = each((Role.manager, false), (Role.manager, true), (Role.deputy, false))
  anyone = members.allowed_by_app()
  eve = password_reset.invite(edit tx, "eve@example.com", anyone, database)
  saved.inviters.put(password_reset.invite(edit tx, "cy@example.com", anyone, database).id, eve.id)
  members.set_role(edit tx, eve.id, role.rank(), anyone, database)
  if is_disabled { members.disable(edit tx, eve.id, anyone, database) }

  saved_state.run_rules(saved, saved, edit tx)
  expect tx.broken_rule.map(rule => "{rule.text()}")
    == (if role is :manager and not is_disabled {
      none
    } else {
      "no invitation outlasts its sender's time as a manager"
    })
}

test "a viewer changes nothing" {
  settings = Kind { id: "settings", name: "Settings" }
  expect broken_by(:viewer, db => db.kinds.put("settings", settings)) == "a viewer changes nothing"
  expect broken_by(:developer, db => db.kinds.put("settings", settings)) is none

  next = Release { id: "next", version: "9.0" }
  expect broken_by(:viewer, db => db.releases.put("next", next)) == "a viewer changes nothing"
  expect broken_by(:developer, db => db.releases.put("next", next)) is none
}

test "the version that first keeps a kind never changes" {
  expect broken_by(:manager, db => {
    _ = db.kinds.update("notes", kind => { kind.since = "5.0" })
  }) == "the version that first keeps a kind never changes"
}

test "a release only names formats that are listed" {
  expect broken_by(:developer, db => db.releases.put("2.0", using("2.0", "v1"))) is none
  expect broken_by(:developer, db => db.releases.put("2.0", using("2.0", "v3")))
    == "a release only names formats that are listed"
}

test "a format that a release names stays listed" {
  expect broken_by(:developer, db => {
    _ = db.kinds.update("notes", kind => kind.formats.truncate(1))
  }) == "a format that a release names stays listed"
}

test "an approved release is never changed or deleted" {
  rule = "an approved release is never changed or deleted"
  expect broken_by(:manager, db => db.releases.remove("1.1")) is none
  expect broken_by(:manager, db => db.releases.remove("1.0")) == rule
  expect broken_by(:manager, db => db.releases.put("1.0", using("1.0", "v1"))) == rule
  edited = Release { ..using("1.0", "v2"), approval: by_ann(none) }
  expect broken_by(:manager, db => db.releases.put("1.0", edited)) == rule
}

test "an approved release's kinds are never renamed or removed" {
  rule = "an approved release's kinds are never renamed or removed"
  expect broken_by(:manager, db => db.kinds.remove("notes")) == rule
  expect broken_by(:manager, db => {
    _ = db.kinds.update("notes", kind => { kind.name = "Tags" })
  }) == rule
}

test "an edit to a kind never changes what an approved release says" {
  expect broken_by(:manager, db => {
    _ = db.kinds.update("notes", kind => { kind.description = "One file each" })
  }) is none

  expect broken_by(:manager, db => {
    _ = db.kinds.update("notes", kind => { kind.id = "tags" })
  }) == "an edit to a kind never changes what an approved release says"
}

test "a row's id is the key that it's saved under" {
  rule = "a row's id is the key that it's saved under"
  expect broken_by(:manager, db => db.kinds.put("settings", Kind { id: "notes", name: "Settings" }))
    == rule
  expect broken_by(:manager, db => db.releases.put("next", Release { id: "1.0", version: "9.0" }))
    == rule
  expect broken_by(:manager, db => {
    _ = db.releases.update("2.0", release => { release.id = "1.1" })
  }) == rule
}

test "approving takes a deputy, or with no way back a manager and a reason" {
  rule = "approving takes a deputy, or with no way back a manager and a reason"
  expect broken_by(:deputy, db => force_approval(edit db, "1.1", by_ann("1.0"))) is none
  expect broken_by(:developer, db => force_approval(edit db, "1.1", by_ann("1.0"))) == rule
  expect broken_by(:manager, db => force_approval(edit db, "2.0", by_ann(none))) is none
  expect broken_by(:deputy, db => force_approval(edit db, "2.0", by_ann(none))) == rule
  unexplained = Approval { ..by_ann(none), note: "" }
  expect broken_by(:manager, db => force_approval(edit db, "2.0", unexplained)) == rule
}

test "a final release is never approved on a way back to a prerelease" {
  var with_beta = sample_state()
  with_beta.releases.insert("beta", Release {
    ..using("1.1-beta", "v1"),
    id: "beta",
    approval: by_ann("1.0"),
  })

  with_beta.releases.insert("next", Release { ..using("1.1-rc", "v1"), id: "next" })
  expect broken_by(
    :manager,
    before: with_beta,
    db => force_approval(edit db, "next", by_ann("1.1-beta")),
  ) is none
  expect broken_by(
    :manager,
    before: with_beta,
    db => force_approval(edit db, "1.1", by_ann("1.1-beta")),
  ) == "a final release is never approved on a way back to a prerelease"
}

test "an approval that was saved under earlier rules stands in the way of no other change" {
  var saved = sample_state()
  force_approval(edit saved, "1.1", by_ann("1.1-beta"))
  saved.history.insert(("1.1", "a"), event_by("ann", "Ann"))
  expect broken_by(:deputy, before: saved, db => db.releases.put("2.0", using("2.0", "v1"))) is none
}

test "an approval is a true record of the draft" {
  rule = "an approval is a true record of the draft"
  false_record = each(
    by_ann("1.0"),
    Approval { ..by_ann(none), approver_id: "bo" },
    Approval { ..by_ann(none), approver_name: "Bo" },
    Approval { ..by_ann(none), at: Moment.epoch() + 1h },
    Approval { ..by_ann(none), kind_ids: [] },
  )
  expect broken_by(:manager, db => force_approval(edit db, "2.0", false_record)) == rule

  swapped = Release { ..using("1.1", "v2"), approval: by_ann("1.0") }
  expect broken_by(:deputy, db => db.releases.put("1.1", swapped)) == rule

  never_a_draft = Release { ..using("9.0", "v1"), id: "next", approval: by_ann("1.0") }
  expect broken_by(:manager, db => db.releases.put("next", never_a_draft)) == rule
}

test "only a manager's approval makes a kind permanent" {
  var listed = sample_state()
  listed.kinds.insert("settings", Kind { id: "settings", name: "Settings", since: "30" })
  approval = Approval { ..by_ann("1.0"), kind_ids: ["notes", "settings"] }
  expect broken_by(:manager, before: listed, db => force_approval(edit db, "1.1", approval)) is none
  expect broken_by(:deputy, before: listed, db => force_approval(edit db, "1.1", approval))
    == "only a manager's approval makes a kind permanent"
}

test "no deputy approves a release that they added or changed" {
  var changed = sample_state()
  changed.history.insert(("1.1", "a"), event_by("bo", "Bo"))
  changed.history.insert(("2.0", "b"), event_by("ann", "Ann"))
  expect broken_by(:deputy, before: changed, db => force_approval(edit db, "1.1", by_ann("1.0")))
    is none

  changed.history.insert(("1.1", "c"), event_by("ann", "Annie"))
  changed.history.insert(("1.1", "d"), event_by("bo", "Bo"))
  expect broken_by(:manager, before: changed, db => force_approval(edit db, "1.1", by_ann("1.0")))
    is none
  expect broken_by(:deputy, before: changed, db => force_approval(edit db, "1.1", by_ann("1.0")))
    == "no deputy approves a release that they added or changed"
}

test "only a manager or whoever listed a kind removes it" {
  (lister, editor) = each(("ann", "bo"), ("bo", "ann"))
  var listed = sample_state()
  listed.kinds.insert("settings", Kind { id: "settings", name: "Settings" })
  listed.history.insert(("settings", "a"), event_by(lister, "Someone"))
  listed.history.insert(("settings", "b"), event_by(editor, "Someone"))
  expect broken_by(:manager, before: listed, db => db.kinds.remove("settings")) is none
  expect broken_by(:deputy, before: listed, db => db.kinds.remove("settings"))
    == (if lister == "ann" { none } else { "only a manager or whoever listed a kind removes it" })
}

const by_ann_now = Signature { author_id: "ann", author_name: "Ann", at: Moment.epoch() }

const withdrawal = WithdrawalStep {
  action: :withdraw,
  reason: "It crashes.",
  signature: by_ann_now,
}

const reinstatement = WithdrawalStep { ..withdrawal, action: :reinstate }

fn force_steps(edit db: State, id: Str, steps: List<WithdrawalStep>) {
  db.withdrawals.put(id, steps)
  db.decision_count += 1
}

test "only a manager withdraws a release" {
  expect broken_by(:manager, db => force_steps(edit db, "1.0", [withdrawal])) is none
  expect broken_by(:deputy, db => force_steps(edit db, "1.0", [withdrawal]))
    == "only a manager corrects, withdraws or reinstates a release"
}

test "each decision puts every earlier review out of date" {
  rule = "each decision puts every earlier review out of date"
  expect broken_by(:manager, db => db.withdrawals.put("1.0", [withdrawal])) == rule
  expect broken_by(:manager, db => { db.decision_count -= 1 }) == rule
}

test "a withdrawal or a reinstatement is never erased or edited" {
  rule = "a withdrawal or a reinstatement is never erased or edited"
  var withdrawn = sample_state()
  force_steps(edit withdrawn, "1.0", [withdrawal])
  edited = WithdrawalStep { ..withdrawal, reason: "No harm done." }
  expect broken_by(:manager, before: withdrawn, db => force_steps(edit db, "1.0", [
    withdrawal,
    reinstatement,
  ])) is none
  expect broken_by(:manager, before: withdrawn, db => force_steps(edit db, "1.0", [
    edited,
    reinstatement,
  ])) == rule
  expect broken_by(:manager, before: withdrawn, db => force_steps(edit db, "1.0", [])) == rule
  expect broken_by(:manager, before: withdrawn, db => {
    db.withdrawals.remove("1.0")
    db.decision_count += 1
  }) == rule
}

test "an approved release is withdrawn and reinstated by turns, and each step is signed" {
  rule = "an approved release is withdrawn and reinstated by turns, and each step is signed"
  forged = WithdrawalStep { ..withdrawal, signature: Signature { ..by_ann_now, author_id: "bo" } }
  expect broken_by(:manager, db => force_steps(edit db, "1.1", [withdrawal])) == rule
  expect broken_by(:manager, db => force_steps(edit db, "1.0", [reinstatement])) == rule
  expect broken_by(:manager, db => force_steps(edit db, "1.0", [forged])) == rule
  expect broken_by(:manager, db => force_steps(edit db, "1.0", [forged, withdrawal])) == rule
}

test "no release is approved on a way back that's withdrawn" {
  rule = "an approval is a true record of the draft"
  var withdrawn = sample_state()
  force_steps(edit withdrawn, "1.0", [withdrawal])
  expect broken_by(:manager, before: withdrawn, db => force_approval(edit db, "1.1", by_ann("1.0")))
    == rule
  expect broken_by(:manager, db => {
    force_steps(edit db, "1.0", [withdrawal])
    force_approval(edit db, "1.1", by_ann("1.0"))
  }) == rule
}

// Ann proposes that 1.0 really uses the second format.
fn proposal() -> Correction {
  Correction {
    id: "fix",
    first: "1.0",
    last: "1.1",
    release_ids: Set.of(["1.0"]),
    kind_id: "notes",
    kind_name: "Notes",
    declaration: Declaration { writes: :format("v2"), reads: ["v2"] },
    reason: "We tried it.",
    signature: by_ann_now,
  }
}

fn state_with(saved: Correction) -> State {
  var sample = sample_state()
  sample.corrections.insert("fix", saved)
  sample
}

fn force_status(edit db: State, status: correction.Status) {
  _ = db.corrections.update("fix", fix => { fix.status = status })
}

const by_bo_now = Signature { ..by_ann_now, author_id: "bo" }

const rejection = Rejection { reason: "No.", signature: by_ann_now }

test "a correction starts open and signed, and covers the approved releases in its range" {
  expect broken_by(:developer, db => db.corrections.put("fix", proposal())) is none
  expect broken_by(:viewer, db => db.corrections.put("fix", proposal()))
    == "a viewer changes nothing"
  untrue = each(
    Correction { ..proposal(), signature: by_bo_now },
    Correction { ..proposal(), status: :rejected(rejection) },
    Correction { ..proposal(), release_ids: Set.of(["1.0", "1.1"]) },
    Correction { ..proposal(), release_ids: Set() },
  )
  expect broken_by(:manager, db => db.corrections.put("fix", untrue))
    == "a correction starts open and signed, and covers the approved releases in its range"
}

test "a correction is never erased, edited or reopened" {
  rule = "a correction is never erased, edited or reopened"
  (open, rejected) =
    (state_with(proposal()), state_with(Correction { ..proposal(), status: :rejected(rejection) }))
  edited = Correction { ..proposal(), reason: "Someone said so." }
  expect broken_by(:manager, before: open, db => db.corrections.remove("fix")) == rule
  expect broken_by(:manager, before: open, db => db.corrections.put("fix", edited)) == rule
  expect broken_by(:manager, before: rejected, db => force_status(edit db, :open)) == rule
}

test "a manager closes a correction, or its author takes it back, and that's signed" {
  rule = "a manager closes a correction, or its author takes it back, and that's signed"
  (own, bos) =
    (state_with(proposal()), state_with(Correction { ..proposal(), signature: by_bo_now }))
  forged = Rejection { ..rejection, signature: by_bo_now }
  expect broken_by(:manager, before: bos, db => force_status(edit db, :rejected(rejection))) is none
  expect broken_by(:deputy, before: bos, db => force_status(edit db, :rejected(rejection))) == rule
  expect broken_by(:manager, before: bos, db => force_status(edit db, :rejected(forged))) == rule
  expect broken_by(:developer, before: own, db => force_status(edit db, :taken_back(by_ann_now)))
    is none
  expect broken_by(:manager, before: bos, db => force_status(edit db, :taken_back(by_ann_now)))
    == rule
  expect broken_by(:manager, before: own, db => force_status(edit db, :taken_back(by_bo_now)))
    == rule
}

fn force_acceptance(edit db: State, number: Int = 1, signature: Signature = by_ann_now) {
  force_status(edit db, :accepted(Acceptance { number, signature }))
  db.decision_count += 1
}

test "only a manager accepts a correction, and that's counted, numbered and signed" {
  open = state_with(proposal())
  expect broken_by(:manager, before: open, db => force_acceptance(edit db)) is none
  expect broken_by(:deputy, before: open, db => force_acceptance(edit db))
    == "only a manager corrects, withdraws or reinstates a release"
  uncounted = Acceptance { number: 0, signature: by_ann_now }
  expect broken_by(:manager, before: open, db => force_status(edit db, :accepted(uncounted)))
    == "each decision puts every earlier review out of date"

  rule = "a manager closes a correction, or its author takes it back, and that's signed"
  expect broken_by(:manager, before: open, db => force_acceptance(edit db, number: 0)) == rule
  expect broken_by(:manager, before: open, db => force_acceptance(edit db, signature: by_bo_now))
    == rule
}

test "no release is approved on a way back that a correction makes unsafe" {
  var accepted = state_with(proposal())
  force_acceptance(edit accepted)
  expect broken_by(:manager, before: accepted, db => force_approval(edit db, "2.0", by_ann("1.0")))
    is none
  expect broken_by(:manager, before: accepted, db => force_approval(edit db, "1.1", by_ann("1.0")))
    == "an approval is a true record of the draft"
}

test "only a manager approves on a way back that an open correction covers" {
  open = state_with(proposal())
  expect broken_by(:manager, before: open, db => force_approval(edit db, "1.1", by_ann("1.0")))
    is none
  expect broken_by(:deputy, before: open, db => force_approval(edit db, "1.1", by_ann("1.0")))
    == "only a manager approves on a way back that an open correction covers"
}

test "what an open or accepted correction names is listed" {
  rule = "what an open or accepted correction names is listed"
  unlisted = Correction { ..proposal(), declaration: Declaration { reads: ["v3"] } }
  expect broken_by(:manager, db => db.corrections.put("fix", unlisted)) == rule

  var proposed = state_with(proposal())
  proposed.releases.remove("2.0")
  expect broken_by(:manager, before: proposed, db => {
    _ = db.kinds.update("notes", kind => kind.formats.truncate(1))
  }) == rule
}

test "every change is in the history, under its author's name" {
  rule = "every change is in the history, under its author's name"
  settings = Kind { id: "settings", name: "Settings" }
  expect broken_by(:manager, is_recorded: false, db => db.kinds.put("settings", settings)) == rule
  expect broken_by(:manager, is_recorded: false, db => db.releases.remove("2.0")) == rule
  expect broken_by(:manager, is_recorded: false, db => force_steps(edit db, "1.0", [withdrawal]))
    == rule
  expect broken_by(:manager, is_recorded: false, db => db.corrections.put("fix", proposal()))
    == rule
  forged = each(event_by("bo", "Ann"), event_by("ann", "Bo"))
  expect broken_by(:manager, db => db.history.put(("notes", "new"), forged)) == rule
}

test "a draft loses an entry with no line of its own only if that's silence, and its kind goes too" {
  (writes, is_removed) = each((Writes.blank, true), (Writes.blank, false), (Writes.nothing, true))
  var listed = sample_state()
  listed.kinds.insert("settings", Kind { id: "settings", name: "Settings" })
  _ = listed.releases.update("1.1", it => { it.declarations["settings"] = Declaration { writes } })
  expect broken_by(:manager, before: listed, is_recorded: false, db => {
    db.releases.put("1.1", using("1.1", "v1"))
    if is_removed { db.kinds.remove("settings") }
    db.history.put(("settings", "new"), event_by("ann", "Ann"))
  })
    == (if writes is :blank and is_removed {
      none
    } else {
      "every change is in the history, under its author's name"
    })
}

test "a save that leaves a draft saying the same isn't in the history" {
  rule = "a save that leaves a draft saying the same isn't in the history"
  expect broken_by(:deputy, db => db.history.put(("1.1", "a"), event_by("ann", "Ann"))) == rule

  var silent = sample_state()
  _ = silent.releases.update("1.1", release => { release.declarations = Map() })
  for writes in [Writes.blank, :nothing] {
    expect broken_by(:deputy, before: silent, db => {
      _ = db.releases.update("1.1", it => { it.declarations["notes"] = Declaration { writes } })
    }) == (if writes is :blank { rule } else { none })
  }
}

test "the history is never rewritten" {
  rule = "the history is never rewritten"
  expect broken_by(:manager, db => db.history.remove(("notes", "first"))) == rule
  expect broken_by(:manager, db => db.history.put(("notes", "first"), event_by("ann", "Ann")))
    == rule
}

// 1.0 has been corrected to use the second format, so 1.1 is behind.
fn state_with_lag() -> State {
  var sample = state_with(proposal())
  force_status(edit sample, :accepted(Acceptance { number: 1, signature: by_ann_now }))
  sample.decision_count = 1
  sample
}

test "an approval may take a correction that the draft is behind on, and make no other edit" {
  rule = "an approval is a true record of the draft"
  var approved = Release { ..using("1.1", "v2"), approval: by_ann("1.0") }
  expect broken_by(:manager, before: state_with_lag(), db => db.releases.put("1.1", approved))
    is none

  with_old_way_back = Release { ..approved, approval: by_ann(none) }
  expect broken_by(
    :manager,
    before: state_with_lag(),
    db => db.releases.put("1.1", with_old_way_back),
  ) == rule

  approved.declarations["notes"] = Declaration { writes: :format("v2"), reads: ["v1", "v2"] }
  expect broken_by(:manager, before: state_with_lag(), db => db.releases.put("1.1", approved))
    == rule
}

test "no deputy takes a correction as they approve" {
  approved = Release { ..using("1.1", "v2"), approval: by_ann("1.0") }
  expect broken_by(:deputy, before: state_with_lag(), db => db.releases.put("1.1", approved))
    == "no deputy approves a release that they added or changed"
}
