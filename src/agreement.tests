// Takes generated steps on both the server and the plain version in model.tests, and compares them.
import calls { Edit, Seen }
import sim { Sim }
import tasks
import server/scenarios { Reply, TestClient }
import ../share/behind { Lag, caught_up, lags_of }
import ../share/details { KindContents, KindDetails, ReleaseContents, ReleaseDetails }
import ../share/effects { AcceptanceEffects, WayBackChange, WithdrawalEffects }
import ../share/register { Declaration, Kind, Name, Register, Release, Remark, Writes }
import ../share/review { Review }
import ../share/safety
import ../share/versions { Version }
import ./acceptances
import ./approvals
import ./corrections
import ./declarations
import ./formats
import ./kinds
import ./main { play }
import ./model { Action, Data, Model, Number, Says }
import ./releases
import ./roles { Role }
import ./sample { register_of }
import ./team { invited, signed_in }
import ./withdrawals

with scenarios

data Step { role: Role, action: Action }

// A screen that's behind is one that missed the last change.
test "the server agrees with a plain version, even from screens that are behind" (_seed: sim.Seed) {
  set_time_limit(5m)
  play(() => {
    team = one_in_each_role()
    compare_steps(team, first_releases(team), _ => any_step())
  })
}

test "it also agrees once releases are being corrected and withdrawn" (_seed: sim.Seed) {
  set_time_limit(5m)
  play(() => {
    team = one_in_each_role()
    compare_steps(team, with_proposals(team), plain => if Sim.below(3) == 0 {
      any_step()
    } else {
      any_later_step(plain)
    })
  })
}

test "it also agrees when drafts are behind, and corrections are used" (_seed: sim.Seed) {
  set_time_limit(5m)
  play(() => {
    team = one_in_each_role()
    compare_steps(team, with_drafts_behind(team), plain => match Sim.below(4) {
      0 => any_step()
      1 => any_later_step(plain)
      else => any_step_on_a_lag(plain)
    })
  })
}

test "it also agrees when releases are approved between a draft and a correction" (
  _seed: sim.Seed,
) {
  set_time_limit(5m)
  play(() => {
    team = one_in_each_role()
    compare_steps(team, with_releases_between(team), plain => if Sim.below(3) == 0 {
      any_later_step(plain)
    } else {
      any_step_on_a_lag(plain)
    })
  })
}

fn compare_steps(team: [TestClient], first: Screen, next_step: fn(Model) -> Step) {
  var current = copy first, earlier = copy first
  for _ in 0..40 {
    screen = if Sim.below(3) == 0 { copy earlier } else { copy current }
    step = next_step(current.plain)
    var plain = copy current.plain
    is_accepted = plain.apply(step.role, step.action, screen.plain)
    expect take_step(team, step, screen.register) == is_accepted
    if is_accepted { earlier = current }
    current = Screen { plain, register: register_of(team[0]) }
    expect rows_of(current.register) == expected_rows(current.plain)
    compare_proposals(current)
  }
}

test "three changes at once end as they would have in some order" (_seed: sim.Seed) {
  set_time_limit(5m)
  play(() => {
    team = one_in_each_role()
    screen = first_releases(team)
    race(team, screen, [
      Step { role: :deputy, action: :approve(:v2, false) },
      sim.one_of(rivals),
      sim.one_of(rivals),
    ])
  })
}

test "decisions that race with each other and with an approval end as in some order" (
  _seed: sim.Seed,
) {
  set_time_limit(5m)
  play(() => {
    team = one_in_each_role()
    race(team, with_proposals(team), List.filled_by(3, _ => sim.one_of(rival_decisions)))
  })
}

fn race(team: [TestClient], screen: Screen, steps: [Step]) {
  accepted =
    simulate(only: [], () => tasks.map_index(3, i => take_step(team, steps[i], screen.register)))
  register = register_of(team[0])
  expect [[0, 1, 2], [0, 2, 1], [1, 0, 2], [1, 2, 0], [2, 0, 1], [2, 1, 0]].any(order => {
    var plain = copy screen.plain
    order.all(i => plain.apply(steps[i].role, steps[i].action, screen.plain) == accepted[i])
      and rows_of(register) == expected_rows(plain)
  })
}

// Each of these changes something that an approval of 2.0 depends on.
const rivals = [
  Step {
    role: :developer,
    action: :declare(:v2, :notes, Says { writes: :json, reads_json: true }),
  },
  Step {
    role: :deputy,
    action: :declare(:v2, :notes, Says { writes: :text, reads_text: true, reads_json: true }),
  },
  Step { role: :developer, action: :list(:tags) },
  Step { role: :developer, action: :renumber(:v2, :v2_beta) },
  Step { role: :developer, action: :delete(:v2) },
  Step { role: :manager, action: :approve(:v1_10, false) },
  Step { role: :manager, action: :approve(:v2, true) },
]

const rival_decisions = [
  Step { role: :deputy, action: :approve(:v2, false) },
  Step { role: :manager, action: :approve(:v2, false) },
  Step { role: :manager, action: :accept(0) },
  Step { role: :manager, action: :accept(1) },
  Step { role: :manager, action: :reject(0) },
  Step { role: :developer, action: :take_back(0) },
  Step { role: :developer, action: :propose(:v1_10, :v1_10, :notes, only_json) },
  Step { role: :manager, action: :withdraw(:v1_10) },
  Step { role: :manager, action: :withdraw(:v1_9) },
]

const only_json = Says { writes: :json, reads_json: true }

// ## Steps

fn any_says() -> Says {
  Says {
    writes: sim.one_of(model.Written.all),
    reads_text: Sim.below(3) > 0,
    reads_json: Sim.below(2) > 0,
  }
}

// Most of these are about what's there and are by a manager, so that enough of them are accepted.
fn any_later_step(plain: Model) -> Step {
  (number, other) = (sim.one_of(plain.entries).number, sim.one_of(plain.entries).number)
  kind = if Sim.below(4) == 0 { sim.one_of(Data.all) } else { sim.one_of(plain.kinds) }
  position = plain.proposals.size - Sim.below(min(4, plain.proposals.size + 1))
  action: Action = match Sim.below(16) {
    0..=4 => :propose(number, other, kind, any_says())
    5..=8 => :accept(position)
    9 => :reject(position)
    10 => :take_back(position)
    11 | 12 => :withdraw(number)
    13 | 14 => :reinstate(number)
    else => :approve(number, true)
  }

  Step { role: if Sim.below(2) == 0 { :manager } else { sim.one_of(Role.all) }, action }
}

// Most of these are about a draft that's behind, or else may put one behind.
fn any_step_on_a_lag(plain: Model) -> Step {
  lagging = plain.entries.filter(it => plain.kinds.any(kind => plain.warning(it, kind) is not none))
  number = sim.one_of(if lagging.is_empty() { plain.entries } else { lagging }).number
  kind = sim.one_of(plain.kinds)
  action: Action = match Sim.below(9) {
    0 | 1 => :use_correction(number, kind)
    2 | 3 => :tick_and_approve(number, plain.kinds.filter(_ => Sim.below(3) > 0), Sim.below(3) > 0)
    4 => :declare(number, kind, sim.one_of(plain.proposals).says)
    8 => :declare(number, kind, (plain.entry(number) else panic("it's listed")).about(kind))
    5 => :add(sim.one_of(Number.all), number)
    else => :accept(Sim.below(plain.proposals.size))
  }

  Step { role: if Sim.below(2) == 0 { :manager } else { sim.one_of(Role.all) }, action }
}

fn any_step() -> Step {
  (number, other, kind) = (sim.one_of(Number.all), sim.one_of(Number.all), sim.one_of(Data.all))
  says = any_says()
  action: Action = match Sim.below(20) {
    0 | 13 => :list(kind)
    1 => :add(number, none)
    2..=4 => :add(number, other)
    5..=10 => :declare(number, kind, says)
    11 => :renumber(number, other)
    12 => :delete(number)
    14 | 15 => :remove(kind)
    else => :approve(number, Sim.below(2) > 0)
  }

  Step { role: sim.one_of(Role.all), action }
}

// The register at one moment, on the server and in the plain version.
data Screen { plain: Model = Model {}, register: Register = Register {} }

fn one_in_each_role() -> List<TestClient> {
  Role.all.map(role => if role is :manager {
    signed_in("manager")
  } else {
    invited(role.name, role)
  })
}

// 1.9 is approved, and is the way back from the drafts 1.10 and 2.0.
fn first_releases(team: [TestClient]) -> Screen {
  var screen = Screen {}
  for action in [
    Action.list(:notes),
    :add(:v1_9, none),
    :declare(:v1_9, :notes, Says { writes: :text, reads_text: true }),
    :approve(:v1_9, true),
    :add(:v2, :v1_9),
    :add(:v1_10, :v1_9),
  ] {
    screen.advance(team, Step { role: :manager, action })
  }

  screen
}

// 1.10 is approved too, and two corrections of 1.9 are open. The first would take away its safety.
fn with_proposals(team: [TestClient]) -> Screen {
  var screen = first_releases(team)
  screen.advance(team, Step { role: :manager, action: :approve(:v1_10, false) })
  for says in [only_json, Says { writes: :text, reads_text: true, reads_json: true }] {
    screen.advance(team, Step { role: :developer, action: :propose(:v1_9, :v1_9, :notes, says) })
  }

  screen
}

// 2.0 is behind 1.10 on notes, and on tags, which were overlooked. Other corrections are open.
fn with_drafts_behind(team: [TestClient]) -> Screen {
  var screen = with_proposals(team)
  for action in [
    Action.list(:tags),
    :propose(:v1_9, :v1_10, :tags, only_json),
    :accept(2),
    :propose(:v1_10, :v1_10, :notes, only_json),
    :accept(3),
    :add(:v2_beta, :v2),
    :propose(:v1_10, :v1_10, :notes, any_says_but(only_json)),
    :propose(:v1_10, :v1_10, :tags, any_says_but(only_json)),
  ] {
    screen.advance(team, Step { role: :manager, action })
  }

  screen
}

// 2.0 says what 1.9 has been corrected out of saying. Each release between them was copied before
// or after that correction, or says something else.
fn with_releases_between(team: [TestClient]) -> Screen {
  var screen = with_proposals(team)
  var actions: List<Action> = [:accept(0)]
  if Sim.below(4) > 0 {
    actions += [:propose(:v1_10, :v1_10, :notes, only_json), :accept(2)]
  }

  for number in [Number.v1_10_1, :v2_beta] {
    actions.push(:add(number, if Sim.below(4) == 0 { :v2 } else { :v1_9 }))
    if Sim.below(4) == 0 { actions.push(:declare(number, :notes, any_says())) }
    actions.push(:approve(number, true))
  }

  for action in actions { screen.advance(team, Step { role: :manager, action }) }

  screen
}

fn any_says_but(other: Says) -> Says {
  says = any_says()
  if says == other { Says { writes: :blank } } else { says }
}

fn Screen.advance(edit self, team: [TestClient], step: Step) {
  expect @plain.apply(step.role, step.action, copy @plain)
  expect take_step(team, step, @register)
  @register = register_of(team[0])
}

// Returns whether the server accepted it. A broken store rule is a 500, and not a refusal.
fn take_step(team: [TestClient], step: Step, shown: Register) -> Bool {
  status = send(team[Int(step.role)], step.action, shown).status()
  expect status is 200 | 400 | 403 | 404
  status == 200
}

fn send(member: TestClient, action: Action, shown: Register) -> Reply {
  match action {
    :list(kind) => {
      reply = member.post_call(
        Server.kinds.add(name_of(kind.name), "", if kind is :sketches { "2.0" } else { none })
      )
      if reply.status() == 200 {
        id = sample.kind_of(member, kind.name).id
        for format in ["text", "json"] { member.send(Server.formats.add(id, name_of(format), "")) }
      }

      reply
    }
    :remove(data) => {
      kind = kind_in(shown, data)
      details = KindDetails { name: kind.name, description: "" }
      member.post_call(Server.kinds.remove(kind.id, Seen.of(KindContents {
        details,
        formats: kind.formats,
      })))
    }
    :add(number, copy_of) => member.post_call(
      Server.releases.add(version_of(number), "", copy_of.map(it => copy release_in(shown, it).id))
    )
    :declare(number, data, says) => {
      release = release_in(shown, number)
      kind = kind_in(shown, data)
      member.post_call(
        Server.declarations.set(
          release.id,
          kind.id,
          Edit.of(release.declaration(kind), declaration_of(says)),
        )
      )
    }
    :renumber(number, to) => member.post_call(
      Server.releases.update(
        release_in(shown, number).id,
        Edit.of(details_of(number), details_of(to)),
      )
    )
    :delete(number) => {
      release = release_in(shown, number)
      contents = ReleaseContents { details: details_of(number), declarations: release.declarations }

      member.post_call(Server.releases.delete(release.id, Seen.of(contents)))
    }
    :approve(number, has_reason) => {
      release = release_in(shown, number)
      note: Remark = if has_reason { "It's worth it." } else { " " }
      member.post_call(
        Server.approvals.approve(release.id, Seen.of(Review.of(shown, release)), note)
      )
    }
    :use_correction(number, data) => {
      (release, kind) = (release_in(shown, number), kind_in(shown, data))

      // Where there's no warning, this makes one up.
      lag = lags_of(shown, release).first_where(it => it.kind_id == kind.id) else Lag {
        kind_id: kind.id,
        kind_name: kind.name,
        version: "1.9",
        says: release.declaration(kind),
        counts: release.declaration(kind),
        is_silence: false,
      }

      member.post_call(Server.declarations.use_correction(release.id, Seen.of(lag)))
    }
    :tick_and_approve(number, data, has_reason) => {
      release = release_in(shown, number)
      ticked = lags_of(shown, release).filter(lag => data.any(it => it.name == lag.kind_name))
      reviewed = Review.of(shown, caught_up(release, ticked))
      note: Remark = if has_reason { "It's worth it." } else { " " }
      member.post_call(Server.approvals.approve(release.id, Seen.of(reviewed), note, ticked))
    }
    :propose(first, last, data, says) => member.post_call(
      Server.corrections.propose(
        release_in(shown, first).id,
        release_in(shown, last).id,
        kind_in(shown, data).id,
        declaration_of(says),
        "We tried it.",
      )
    )
    :accept(position) => member.post_call(
      Server.acceptances.accept(
        correction_in(shown, position),
        Seen.of(acceptance_effects(shown, position)),
      )
    )
    :reject(position) =>
      member.post_call(Server.corrections.reject(correction_in(shown, position), "No."))
    :take_back(position) =>
      member.post_call(Server.corrections.take_back(correction_in(shown, position)))
    :withdraw(number) | :reinstate(number) => {
      release = release_in(shown, number)
      step: register.WithdrawalAction = if action is :withdraw(_) { :withdraw } else { :reinstate }
      effects = WithdrawalEffects.foreseen(shown, release, step)
      member.post_call(
        Server.withdrawals.decide(release.id, step, Seen.of(effects), "We know more.")
      )
    }
  }
}

fn correction_in(shown: Register, position: Int) -> Text {
  shown.corrections.get(position)?.id else "missing"
}

fn acceptance_effects(shown: Register, position: Int) -> AcceptanceEffects {
  proposed = shown.corrections.get(position)
    else return AcceptanceEffects { kind_name: "?", covered: [], changes: [] }
  kind = shown.kinds.first_where(it => it.id == proposed.kind_id)
    else Kind { id: "missing", name: "?" }
  AcceptanceEffects.foreseen(shown, proposed, kind)
}

fn release_in(shown: Register, number: Number) -> Release {
  shown.with_version(number.text) else Release { id: "missing", version: version_of(number) }
}

fn kind_in(shown: Register, data: Data) -> Kind {
  shown.kinds.first_where(it => it.name == data.name) else Kind { id: "missing", name: "?" }
}

fn version_of(number: Number) -> Version { Version.of(number.text) else panic("it's a version") }

fn name_of(text: Str) -> Name { Name.of(text) else panic("it's short enough") }

fn details_of(number: Number) -> ReleaseDetails {
  ReleaseDetails { version: version_of(number), summary: "" }
}

fn declaration_of(says: Says) -> Declaration {
  writes: Writes = match says.writes {
    :blank => :blank
    :nothing => :nothing
    :text | :json => :format(name_of(says.writes.name))
  }

  var reads = List<Name>()
  if says.reads_text { reads.push("text") }
  if says.reads_json { reads.push("json") }
  Declaration { writes, reads }
}

// ## Comparing

// All that's compared about one release.
data Row {
  version: Version,
  declarations: List<Declaration>,
  verdicts: List<Text>,
  way_back: Version?,
  is_approved: Bool,
  recorded_way_back: Version?,
  frozen: List<Declaration>,
  is_corrected: Bool,
  is_withdrawn: Bool,
  warnings: List<(Text, Version, Declaration)>,  // that it's behind on a kind
  changes_if_turned: List<WayBackChange>,        // by its withdrawal or its reinstatement
}

fn rows_of(register: Register) -> List<Row> {
  register.releases.map(release => Row {
    version: release.version,
    declarations: register.kinds.map(kind => release.declaration(kind)),
    verdicts: register.releases.map(
      other => Text(safety.verdict(register.kinds, release, other).name)
    ),
    way_back: review.way_back(register, release),
    is_approved: release.is_approved(),
    recorded_way_back: release.approval?.way_back,
    frozen: register.kinds.map(kind => register.frozen_declaration(release, kind)),
    is_corrected: register.is_corrected(release),
    is_withdrawn: register.is_withdrawn(release),
    warnings: lags_of(register, release)
      .map(lag => (Text(lag.kind_name), copy lag.version, copy lag.counts)),
    changes_if_turned: WithdrawalEffects.foreseen(
      register,
      release,
      if register.is_withdrawn(release) { :reinstate } else { :withdraw },
    ).changes,
  })
}

fn expected_rows(plain: Model) -> List<Row> {
  entries = plain.newest_first()
  entries.map(entry => Row {
    version: version_of(entry.number),
    declarations: plain.kinds.map(kind => declaration_of(entry.about(kind))),
    verdicts: entries.map(other => plain.verdict(entry, other)),
    way_back: plain.way_back(entry).map(version_of),
    is_approved: entry.signed is not none,
    recorded_way_back: (entry.signed?.way_back).map(version_of),
    frozen: plain.kinds.map(kind => declaration_of(entry.as_frozen(kind))),
    is_corrected: not entry.really_says.is_empty(),
    is_withdrawn: entry.is_withdrawn,
    warnings: plain.kinds.filter_map(kind => {
      (number, says) = try plain.warning(entry, kind)
      (Text(kind.name), version_of(number), declaration_of(says))
    }),
    changes_if_turned: plain.withdrawal_effects(entry.number, not entry.is_withdrawn)
      .map(change_of),
  })
}

fn change_of(change: model.Change) -> WayBackChange {
  WayBackChange {
    version: version_of(change.0),
    was: change.1.map(version_of),
    now: change.2.map(version_of),
  }
}

// Compares each correction's outcome, and what a manager would be shown for each that's open.
fn compare_proposals(screen: Screen) {
  expect screen.register.corrections.map(it => it.status.in_words().replace(" ", "_"))
    == screen.plain.proposals.map(it => Text(it.fate.name))
  for position, proposal in screen.plain.proposals {
    if proposal.fate is not :open { continue }
    (changes, covered) = screen.plain.acceptance_effects(position)
    shown = acceptance_effects(screen.register, position)
    expect shown.changes == changes.map(change_of)
    expect shown.covered.map(it => copy it.declaration) == covered.map(declaration_of)
  }
}
