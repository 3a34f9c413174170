// These tests break each rule in rules.stet on purpose. The mutations never do, so nothing else
// would notice if a rule were weakened or removed.
import ../share/register { Format, Name }

// Notes have two formats. Releases 1.0 and 1.1 write and read the first, and 2.0 the second.
fn sample_state() -> State {
  var sample = State {}
  sample.kinds.insert("notes", Kind {
    id: "notes",
    name: "Notes",
    formats: [Format { name: "v1" }, Format { name: "v2" }],
  })

  sample.releases.insert("1.0", using("1.0", "v1"))
  sample.releases.insert("1.1", using("1.1", "v1"))
  sample.releases.insert("2.0", using("2.0", "v2"))
  sample
}

fn using(version: Version, format: Name) -> Release {
  var release = Release { id: version, version }
  release.declarations["notes"] = Declaration { writes: :format(format), reads: [format] }
  release
}

// Returns the rule that Ann would break by making this edit in this role, if there is one.
fn broken_by(role: Role, make_edit: fn(edit State)) -> Text? {
  before = sample_state()
  var after = copy before, tx = saved_state.fake_tx("ann", Moment.epoch(), role.rank())
  make_edit(edit after)
  saved_state.run_rules(before, after, edit tx)
  tx.broken_rule.map(rule => "{rule.text()}")
}

test "only a manager can set someone else's name" {
  rule = "only a manager can set someone else's name"
  expect broken_by(:viewer, db => db.names.put("ann", "Ann")) is none
  expect broken_by(:deputy, db => db.names.put("bo", "Bo")) == rule
  expect broken_by(:manager, db => db.names.put("bo", "Bo")) is none
}

test "a viewer changes nothing" {
  settings = Kind { id: "settings", name: "Settings" }
  expect broken_by(:viewer, db => db.kinds.put("settings", settings)) == "a viewer changes nothing"
  expect broken_by(:developer, db => db.kinds.put("settings", settings)) is none

  next = Release { id: "next", version: "9.0" }
  expect broken_by(:viewer, db => db.releases.put("next", next)) == "a viewer changes nothing"
  expect broken_by(:developer, db => db.releases.put("next", next)) is none
}

test "the version that first keeps a kind never changes" {
  expect broken_by(:manager, db => {
    _ = db.kinds.update("notes", kind => { kind.since = "5.0" })
  }) == "the version that first keeps a kind never changes"
}

test "a release only names formats that are listed" {
  expect broken_by(:developer, db => db.releases.put("2.0", using("2.0", "v1"))) is none
  expect broken_by(:developer, db => db.releases.put("2.0", using("2.0", "v3")))
    == "a release only names formats that are listed"
}

test "a format that a release names stays listed" {
  expect broken_by(:developer, db => {
    _ = db.kinds.update("notes", kind => kind.formats.truncate(1))
  }) == "a format that a release names stays listed"
}
