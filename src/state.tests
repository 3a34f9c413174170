// These tests break each rule in rules.stet on purpose. The mutations never do, so nothing else
// would notice if a rule were weakened or removed.

fn sample_state() -> State {
  var sample = State {}
  sample.kinds.insert("notes", Kind { id: "notes", name: "Notes" })
  sample
}

// Returns the rule that Ann would break by making this edit in this role, if there is one.
fn broken_by(role: Role, make_edit: fn(edit State)) -> Text? {
  before = sample_state()
  var after = copy before, tx = saved_state.fake_tx("ann", Moment.epoch(), role.rank())
  make_edit(edit after)
  saved_state.run_rules(before, after, edit tx)
  tx.broken_rule.map(rule => "{rule.text()}")
}

test "only a manager can set someone else's name" {
  rule = "only a manager can set someone else's name"
  expect broken_by(:viewer, db => db.names.put("ann", "Ann")) is none
  expect broken_by(:deputy, db => db.names.put("bo", "Bo")) == rule
  expect broken_by(:manager, db => db.names.put("bo", "Bo")) is none
}

test "a viewer changes nothing" {
  settings = Kind { id: "settings", name: "Settings" }
  expect broken_by(:viewer, db => db.kinds.put("settings", settings)) == "a viewer changes nothing"
  expect broken_by(:developer, db => db.kinds.put("settings", settings)) is none

  next = Release { id: "next", version: "9.0" }
  expect broken_by(:viewer, db => db.releases.put("next", next)) == "a viewer changes nothing"
  expect broken_by(:developer, db => db.releases.put("next", next)) is none
}

test "the version that first keeps a kind never changes" {
  expect broken_by(:manager, db => {
    _ = db.kinds.update("notes", kind => { kind.since = "5.0" })
  }) == "the version that first keeps a kind never changes"
}
