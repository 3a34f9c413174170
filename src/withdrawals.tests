import server/scenarios { TestClient }
import ../share/effects { WayBackChange }
import ./history
import ./kinds
import ./main { play }
import ./people { invited }
import ./releases
import ./sample {
  add_copy, approve, approving, declare, deciding, register_of, reinstate, release_of,
  shipped_up_to_2_0, way_back_of, withdraw,
}

with scenarios

fn newest_lines(member: TestClient) -> List<Text> {
  member.send(Server.history.list(none)).entries.map(entry => "{entry.author} {entry.text}")
}

test "a withdrawn release is no way back until it's reinstated, and keeps its version" {
  play(() => {
    (manager, (dee, _)) = (shipped_up_to_2_0(), invited("dee", :deputy))
    frozen = release_of(dee, "2.0")
    expect WithdrawalEffects.foreseen(register_of(manager), frozen, :withdraw).changes
      == [WayBackChange { version: "2.1", was: "2.0", now: none }]

    withdraw(manager, "2.0")
    expect release_of(dee, "2.0") == frozen
    expect dee.send(approving(dee, "2.1")) fails e
      and e.message == "2.1 has no way back, so only a manager can approve it."
    expect dee.send(Server.releases.add("2.0", "", none)) fails e
      and e.message == "There's already a release 2.0."

    reinstate(manager, "2.0")
    approve(dee, "2.1")
    expect newest_lines(dee)[..3] == [
      "dee approved 2.1 with a way back to 2.0",
      "Release manager reinstated 2.0: It's mended.",
      "Release manager withdrew 2.0: It crashes.",
    ]
  })
}

test "a refused withdrawal or reinstatement adds nothing to the history" {
  play(() => {
    (manager, (dee, _)) = (shipped_up_to_2_0(), invited("dee", :deputy))
    withdraw(manager, "1.0")
    earlier = (register_of(dee), newest_lines(dee))
    only_managers = "Only a manager can withdraw or reinstate a release."
    expect dee.send(deciding(dee, :withdraw, "2.0")) fails e and e.message == only_managers
    expect dee.send(deciding(dee, :reinstate, "1.0")) fails e and e.message == only_managers
    expect manager.send(deciding(manager, :withdraw, "2.1")) fails e
      and e.message == "2.1 is a draft, so it can't be withdrawn or reinstated."
    expect manager.send(deciding(manager, :reinstate, "2.0")) fails e
      and e.message == "2.0 isn't withdrawn."
    expect manager.send(deciding(manager, :withdraw, "1.0")) fails e
      and e.message == "1.0 is already withdrawn."
    expect (register_of(dee), newest_lines(dee)) == earlier
  })
}

test "a withdrawal is refused if its effects have changed since they were seen" {
  play(() => {
    manager = shipped_up_to_2_0()
    behind = deciding(manager, :withdraw, "2.0")
    match each(0..4) {
      0 => add_copy(manager, "2.2", of: "2.1")
      1 => _ = manager.send(Server.kinds.add("Trash", "", none))
      2 => declare(manager, "2.1", "Notes", "blocks", ["blocks"])
      else => {
        withdraw(manager, "2.0")
        reinstate(manager, "2.0")
      }
    }

    earlier = (register_of(manager), newest_lines(manager))
    expect manager.send(behind) fails e and e.code == "changed_elsewhere"
    expect (register_of(manager), newest_lines(manager)) == earlier
    withdraw(manager, "2.0")
  })
}

test "a change that leaves a withdrawal's effects alone doesn't stop it" {
  play(() => {
    manager = shipped_up_to_2_0()
    loaded = deciding(manager, :withdraw, "2.0")
    approve(manager, "2.1")
    withdraw(manager, "1.0")
    manager.send(loaded)
    expect way_back_of(manager, "2.1") is none
  })
}

test "an approval is refused after any withdrawal, even one that was undone" {
  play(() => {
    (manager, (dee, _)) = (shipped_up_to_2_0(), invited("dee", :deputy))
    (loaded, version) = (approving(dee, "2.1"), each("1.0", "2.0"))
    withdraw(manager, version)
    expect dee.send(loaded) fails e and e.code == "changed_elsewhere"
    reinstate(manager, version)
    expect dee.send(loaded) fails e and e.code == "changed_elsewhere"
    approve(dee, "2.1")
  })
}

test "a withdrawal is saved once, even if the server crashes or its disk fails" {
  set_time_limit(5m)
  play(() => {
    manager = shipped_up_to_2_0()
    (same_call, withdrawal) =
      (manager.with_header("idempotency-key", "k1"), deciding(manager, :withdraw, "2.0"))
    _ = simulate(() => same_call.post_call(withdrawal))
    same_call.send(withdrawal)
    expect register_of(manager).decision_count == 1 and way_back_of(manager, "2.1") is none
  })
}
