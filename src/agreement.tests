// Takes generated steps on both the server and the plain version in model.tests, and compares them.
import calls { Edit, Seen }
import sim { Sim }
import tasks
import server/scenarios { Reply, TestClient }
import ../share/register { Declaration, Kind, Name, Register, Release, Remark, Writes }
import ../share/review { Review }
import ../share/safety
import ../share/versions { Version }
import ./account { signed_in }
import ./approvals
import ./declarations
import ./formats
import ./kinds
import ./main { play }
import ./model { Action, Data, Model, Number, Says }
import ./people { invited }
import ./releases
import ./roles { Role }
import ./sample { register_of }

with scenarios

data Step { role: Role, action: Action }

// A screen that's behind is one that missed the last change.
test "the server agrees with a plain version, even from screens that are behind" (_seed: sim.Seed) {
  set_time_limit(5m)
  play(() => {
    team = one_in_each_role()
    var current = first_releases(team), earlier = copy current
    for _ in 0..40 {
      screen = if Sim.below(3) == 0 { copy earlier } else { copy current }
      step = any_step()
      var plain = copy current.plain
      is_accepted = plain.apply(step.role, step.action, screen.plain)
      expect take_step(team, step, screen.register) == is_accepted
      if is_accepted { earlier = current }
      current = Screen { plain, register: register_of(team[0]) }
      expect rows_of(current.register) == expected_rows(current.plain)
    }
  })
}

test "three changes at once end as they would have in some order" (_seed: sim.Seed) {
  set_time_limit(5m)
  play(() => {
    team = one_in_each_role()
    screen = first_releases(team)
    steps = [
      Step { role: :deputy, action: :approve(:v2, false) },
      sim.one_of(rivals),
      sim.one_of(rivals),
    ]
    accepted =
      simulate(only: [], () => tasks.map_index(3, i => take_step(team, steps[i], screen.register)))
    register = register_of(team[0])
    expect [[0, 1, 2], [0, 2, 1], [1, 0, 2], [1, 2, 0], [2, 0, 1], [2, 1, 0]].any(order => {
      var plain = copy screen.plain
      order.all(i => plain.apply(steps[i].role, steps[i].action, screen.plain) == accepted[i])
        and rows_of(register) == expected_rows(plain)
    })
  })
}

// Each of these changes something that an approval of 2.0 depends on.
const rivals = [
  Step {
    role: :developer,
    action: :declare(:v2, :notes, Says { writes: :json, reads_json: true }),
  },
  Step {
    role: :deputy,
    action: :declare(:v2, :notes, Says { writes: :text, reads_text: true, reads_json: true }),
  },
  Step { role: :developer, action: :list(:tags) },
  Step { role: :developer, action: :renumber(:v2, :v2_beta) },
  Step { role: :developer, action: :delete(:v2) },
  Step { role: :manager, action: :approve(:v1_10, false) },
  Step { role: :manager, action: :approve(:v2, true) },
]

// ## Steps

fn any_step() -> Step {
  (number, other, kind) = (sim.one_of(Number.all), sim.one_of(Number.all), sim.one_of(Data.all))
  says = Says {
    writes: sim.one_of(model.Written.all),
    reads_text: Sim.below(3) > 0,
    reads_json: Sim.below(2) > 0,
  }

  action: Action = match Sim.below(20) {
    0 | 13 => :list(kind)
    1 => :add(number, none)
    2..=4 => :add(number, other)
    5..=10 => :declare(number, kind, says)
    11 => :renumber(number, other)
    12 => :delete(number)
    14 | 15 => :remove(kind)
    else => :approve(number, Sim.below(2) > 0)
  }

  Step { role: sim.one_of(Role.all), action }
}

// The register at one moment, on the server and in the plain version.
data Screen { plain: Model = Model {}, register: Register = Register {} }

fn one_in_each_role() -> List<TestClient> {
  Role.all.map(role => if role is :manager {
    signed_in("manager")
  } else {
    invited(role.name, role).0
  })
}

// 1.9 is approved, and is the way back from the drafts 1.10 and 2.0.
fn first_releases(team: [TestClient]) -> Screen {
  var screen = Screen {}
  for action in [
    Action.list(:notes),
    :add(:v1_9, none),
    :declare(:v1_9, :notes, Says { writes: :text, reads_text: true }),
    :approve(:v1_9, true),
    :add(:v2, :v1_9),
    :add(:v1_10, :v1_9),
  ] {
    expect screen.plain.apply(:manager, action, copy screen.plain)
    expect take_step(team, Step { role: :manager, action }, screen.register)
    screen.register = register_of(team[0])
  }

  screen
}

// Returns whether the server accepted it. A broken store rule is a 500, and not a refusal.
fn take_step(team: [TestClient], step: Step, shown: Register) -> Bool {
  status = send(team[Int(step.role)], step.action, shown).status()
  expect status is 200 | 400 | 403 | 404
  status == 200
}

fn send(member: TestClient, action: Action, shown: Register) -> Reply {
  match action {
    :list(kind) => {
      reply = member.post_call(
        Server.kinds.add(name_of(kind.name), "", if kind is :sketches { "2.0" } else { none })
      )
      if reply.status() == 200 {
        id = sample.kind_of(member, kind.name).id
        for format in ["text", "json"] { member.send(Server.formats.add(id, name_of(format), "")) }
      }

      reply
    }
    :remove(data) => {
      kind = kind_in(shown, data)
      details = kinds.Details { name: kind.name, description: "" }
      member.post_call(Server.kinds.remove(kind.id, Seen.of(kinds.Contents {
        details,
        formats: kind.formats,
      })))
    }
    :add(number, copy_of) => member.post_call(
      Server.releases.add(version_of(number), "", copy_of.map(it => copy release_in(shown, it).id))
    )
    :declare(number, data, says) => {
      release = release_in(shown, number)
      kind = kind_in(shown, data)
      member.post_call(
        Server.declarations.set(
          release.id,
          kind.id,
          Edit.of(release.declaration(kind), declaration_of(says)),
        )
      )
    }
    :renumber(number, to) => member.post_call(
      Server.releases.update(
        release_in(shown, number).id,
        Edit.of(details_of(number), details_of(to)),
      )
    )
    :delete(number) => {
      release = release_in(shown, number)
      contents = releases.Contents {
        details: details_of(number),
        declarations: release.declarations,
      }

      member.post_call(Server.releases.delete(release.id, Seen.of(contents)))
    }
    :approve(number, has_reason) => {
      release = release_in(shown, number)
      note: Remark = if has_reason { "It's worth it." } else { " " }
      member.post_call(
        Server.approvals.approve(release.id, Seen.of(Review.of(shown, release)), note)
      )
    }
  }
}

fn release_in(shown: Register, number: Number) -> Release {
  shown.with_version(number.text) else Release { id: "missing", version: version_of(number) }
}

fn kind_in(shown: Register, data: Data) -> Kind {
  shown.kinds.first_where(it => it.name == data.name) else Kind { id: "missing", name: "?" }
}

fn version_of(number: Number) -> Version { Version.of(number.text) else panic("it's a version") }

fn name_of(text: Str) -> Name { Name.of(text) else panic("it's short enough") }

fn details_of(number: Number) -> releases.Details {
  releases.Details { version: version_of(number), summary: "" }
}

fn declaration_of(says: Says) -> Declaration {
  writes: Writes = match says.writes {
    :blank => :blank
    :nothing => :nothing
    :text | :json => :format(name_of(says.writes.name))
  }

  var reads = List<Name>()
  if says.reads_text { reads.push("text") }
  if says.reads_json { reads.push("json") }
  Declaration { writes, reads }
}

// ## Comparing

// All that's compared about one release.
data Row {
  version: Version,
  declarations: List<Declaration>,
  verdicts: List<Text>,
  way_back: Version?,
  is_approved: Bool,
  recorded_way_back: Version?,
}

fn rows_of(register: Register) -> List<Row> {
  register.releases.map(release => Row {
    version: release.version,
    declarations: register.kinds.map(kind => release.declaration(kind)),
    verdicts: register.releases.map(
      other => Text(safety.verdict(register.kinds, release, other).name)
    ),
    way_back: review.way_back(register, release),
    is_approved: release.is_approved(),
    recorded_way_back: release.approval?.way_back,
  })
}

fn expected_rows(plain: Model) -> List<Row> {
  entries = Number.all.reversed().filter_map(number => plain.entry(number))
  entries.map(entry => Row {
    version: version_of(entry.number),
    declarations: plain.kinds.map(kind => declaration_of(entry.about(kind))),
    verdicts: entries.map(other => plain.verdict(entry, other)),
    way_back: plain.way_back(entry).map(version_of),
    is_approved: entry.signed is not none,
    recorded_way_back: (entry.signed?.way_back).map(version_of),
  })
}
