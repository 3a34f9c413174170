import calls { Edit }
import test_tabs
import server/access_test { Customer }
import server/scenarios { TestClient, anonymous, becomes_true, checkpoint, wait }
import server/two_worlds
import ../share/details { ReleaseDetails }
import ../share/register { Declaration, Name, Writes }
import ../share/versions { Version }
import ./account
import ./corrections
import ./main { play }
import ./people
import ./releases
import ./reset
import ./sample
import ./kinds
import ./formats
import ./history
import ./team { id_of, invited, mailed_code, signed_in }

// This finds each export by itself. The team shares one register, so what it checks is that each
// role is refused what isn't theirs, and that those who have left or signed out get nothing.
test "each route refuses those who may not use it" with scenarios {
  set_time_limit(5m)
  access_test.run(play, set_up_users, [:shared("/*")])
}

// access_test's own `leavers` may still use whatever is shared, which here is everything.
test "someone who is disabled loses their ids, their open page and their password"
    with scenarios, test_tabs {
  play(() => {
    manager = sample.shipped_up_to_2_0()
    dee = invited("dee", :deputy)
    tab = dee.open_tab("/data")
    _ = manager.send(Server.kinds.add("Reminders", "", "4.0"))
    approval = sample.approving(dee, "2.1")
    reading = Server.history.latest(sample.release_of(dee, "2.1").id)
    expect dee.send(reading).size > 0 and becomes_true(15s, () => tab.is_visible("Reminders"))

    _ = manager.send(Server.people.set_disabled(id_of(manager, "dee"), true))
    expect dee.send(reading) fails e and e.kind is :signed_out
    expect dee.send(approval) fails e and e.kind is :signed_out
    expect anonymous().send(Server.account.sign_in("dee@example.com", "a-password")) fails e
      and e.kind is :forbidden

    since = checkpoint()
    manager.send(approval)
    _ = manager.send(Server.kinds.add("Voice memos", "", "4.0"))
    wait(90s)
    received = tab.received_text()
    expect received.contains("Reminders") and not received.contains("Voice memos")
    expect since.outgoing_calls("MAIL").is_empty()
  })
}

// This plays a scene twice, changing only a secret, and fails if any route then sends an outsider
// something different.
test "only a manager can tell what someone's email address is" with scenarios {
  set_time_limit(5m)
  two_worlds.run(play, worlds => {
    (manager, bo) = (signed_in("manager"), invited("bo", :deputy))
    _ = worlds.secretly_either(
      owner: manager,
      outsiders: [bo, anonymous()],
      () => manager.post_call(Server.people.invite("Ann", "ann@example.com", :developer)),
      () => manager.post_call(Server.people.invite("Ann", "amy@example.com", :developer)),
    )
    sample.approve(manager, edit_register(bo, "bo"))
    sample.add_release(manager, "9.0")
    sample.approve(bo, "9.0")
    _ = bo.post_call(sample.deciding(bo, :withdraw, "9.0"))
    sample.withdraw(manager, "9.0")
    rejected = sample.propose(bo, "9.0", "bo", "v2", ["v2"])
    _ = bo.post_call(Server.corrections.reject(rejected, "No."))
    manager.send(Server.corrections.reject(rejected, "No."))
    bo.send(Server.corrections.take_back(sample.propose(bo, "9.0", "bo", "v2", ["v2"])))
    accepted = sample.propose(bo, "9.0", "bo", "v2", ["v2"])
    _ = bo.post_call(sample.accepting(bo, accepted))
    sample.accept(manager, accepted)
  })
}

test "a stranger can't tell what's in the register" with scenarios {
  set_time_limit(5m)
  two_worlds.run(play, worlds => {
    (manager, stranger, since) = (signed_in("manager"), anonymous(), checkpoint())
    manager.send(Server.people.invite("Ann", "ann@example.com", :viewer))
    code = mailed_code("ann", since)
    _ = worlds.secretly(owner: manager, outsiders: [stranger], () => {
      manager.post_call(sample.approving(manager, edit_register(manager, "Sketches")))
    })

    // Not even using an invitation shows anything, until they sign in.
    stranger.send(Server.reset.set_password(code, "a-password"))
  })
}

// These list what may be used after `except`, so that a route that's added later is tested too.
const not_for_viewers = """
  /_calls/* except /_calls/account/* /_calls/reset/* /_calls/sign_out /_calls/session
  /_calls/overview/get /_calls/history/list /_calls/history/latest
  """

const not_for_strangers = """
  /_calls/* except /_calls/account/join /_calls/account/sign_in /_calls/reset/* /_calls/sign_out
  """

// This is called for each of two developers, on one server.
fn set_up_users(name: Str) -> Customer {
  (developer, signed_out, manager) = (invited(name), invited("old-{name}"), signed_in("manager"))
  expect signed_out.post("/_calls/sign_out", "").status() == 204
  viewer = invited("viewer-{name}", :viewer)
  disabled = invited("left-{name}", :deputy)
  _ = manager.send(Server.people.set_disabled(id_of(manager, "left-{name}"), true))
  _ = edit_register(developer, name)
  Customer {
    people: [developer],
    staff: [copy manager],
    staff_only: [
      "/_calls/people/*", "/_calls/withdrawals/*", "/_calls/corrections/reject",
      "/_calls/acceptances/*",
    ],
    refused: [
      (signed_out, not_for_strangers),
      (disabled, not_for_strangers),
      (viewer, not_for_viewers),
    ],
  }
}

// Shows the test some calls that work, where it couldn't find them by itself. Returns the version
// of the draft that it adds.
fn edit_register(developer: TestClient, name: Str) -> Version {
  version = Version.of("{name.size}.0") else panic("it's a version")
  details = ReleaseDetails { version, summary: "" }
  release_id = developer.send(Server.releases.add(version, "", none))
  _ = developer.send(Server.releases.update(release_id, Edit.of(details, details)))
  kind = Name.of(name) else panic("it's short enough")
  kind_id = developer.send(Server.kinds.add(kind, "", none))
  developer.send(Server.formats.add(kind_id, "v1", ""))
  developer.send(Server.formats.add(kind_id, "v2", ""))
  for writes in [Writes.format("v1"), :nothing, :blank, :format("v1")] {
    declaration = Declaration { writes, reads: ["v1", "v2"] }
    _ = developer.send(sample.declaring(developer, version, kind, declaration))
  }

  version
}
