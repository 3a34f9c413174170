import calls { Edit }
import server/access_test { Customer }
import server/scenarios { TestClient, anonymous }
import server/two_worlds
import ../share/register { Name }
import ../share/versions { Version }
import ./account { joined, signed_in }
import ./main { play }
import ./people { invited }
import ./releases
import ./sample
import ./kinds
import ./formats

// This finds each export by itself. The team shares one register, so what it checks is that each
// role is refused what isn't theirs, and that those who have left or signed out get nothing.
test "each route refuses those who may not use it" with scenarios {
  set_time_limit(5m)
  access_test.run(play, set_up_users, [:shared("/*")])
}

// This plays a scene twice, changing only a secret, and fails if any route then sends an outsider
// something different.
test "only a manager can tell what someone's email address is" with scenarios {
  set_time_limit(5m)
  two_worlds.run(play, worlds => {
    (manager, (bo, _)) = (signed_in("manager"), invited("bo", :deputy))
    _ = worlds.secretly_either(
      owner: manager,
      outsiders: [bo, anonymous()],
      () => manager.post_call(Server.people.invite("Ann", "ann@example.com", :developer)),
      () => manager.post_call(Server.people.invite("Ann", "amy@example.com", :developer)),
    )
  })
}

test "a stranger can't tell what's in the register" with scenarios {
  set_time_limit(5m)
  two_worlds.run(play, worlds => {
    manager = signed_in("manager")
    _ = worlds.secretly(
      owner: manager,
      outsiders: [anonymous()],
      () => manager.post_call(Server.kinds.add("Sketches", "", none)),
    )
  })
}

// These list what may be used after `except`, so that a route that's added later is tested too.
const not_for_viewers = """
  /_calls/* except /_calls/account/* /_calls/reset/* /_calls/sign_out /_calls/session
  /_calls/overview/get /_calls/history/list /_calls/history/latest
  """

const not_for_strangers = """
  /_calls/* except /_calls/account/join /_calls/account/sign_in /_calls/reset/* /_calls/sign_out
  """

// This is called for each of two developers, on one server.
fn set_up_users(name: Str) -> Customer {
  (developer, signed_out, manager) = (joined(name), joined("old-{name}"), signed_in("manager"))
  expect signed_out.post("/_calls/sign_out", "").status() == 204
  (viewer, _) = invited("viewer-{name}", :viewer)
  (leaver, leaver_id) = invited("left-{name}", :deputy)
  edit_register(developer, name)
  Customer {
    people: [developer],
    staff: [copy manager],
    staff_only: ["/_calls/people/*"],
    refused: [(signed_out, not_for_strangers), (viewer, not_for_viewers)],
    leavers: [(leaver, manager.new_call(Server.people.set_disabled(leaver_id, true)))],
  }
}

// Shows the test some calls that work, where it couldn't find them by itself.
fn edit_register(developer: TestClient, name: Str) {
  version = Version.of("{name.size}.0") else panic("it's a version")
  details = releases.Details { version, summary: "" }
  release_id = developer.send(Server.releases.add(version, "", none))
  _ = developer.send(Server.releases.update(release_id, Edit.of(details, details)))
  kind = Name.of(name) else panic("it's short enough")
  developer.send(Server.formats.add(developer.send(Server.kinds.add(kind, "", none)), "v1", ""))
  sample.declare(developer, version, kind, "v1", ["v1"])
}
