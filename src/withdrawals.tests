import test_tabs { css }
import server/scenarios { TestClient, kill, start, wait }
import ../share/effects { WayBackChange }
import ./kinds
import ./main { play }
import ./releases
import ./sample {
  add_copy, approve, approving, declare, deciding, newest_lines, open_release, register_of,
  reinstate, release_of, shipped_up_to_2_0, way_back_of, withdraw,
}
import ./team { invited }

with scenarios

test "a withdrawn release is no way back until it's reinstated, and keeps its version" {
  play(() => {
    (manager, dee) = (shipped_up_to_2_0(), invited("dee", :deputy))
    frozen = release_of(dee, "2.0")
    expect WithdrawalEffects.foreseen(register_of(manager), frozen, :withdraw).changes
      == [WayBackChange { version: "2.1", was: "2.0", now: none }]

    withdraw(manager, "2.0")
    expect release_of(dee, "2.0") == frozen
    expect dee.send(approving(dee, "2.1")) fails e
      and e.message == "2.1 has no way back, so only a manager can approve it."
    expect dee.send(Server.releases.add("2.0", "", none)) fails e
      and e.message == "There's already a release 2.0."

    reinstate(manager, "2.0")
    approve(dee, "2.1")
    expect newest_lines(dee)[..3] == [
      "dee approved 2.1 with a way back to 2.0",
      "Release manager reinstated 2.0: It's mended.",
      "Release manager withdrew 2.0: It crashes.",
    ]
  })
}

test "a refused withdrawal or reinstatement adds nothing to the history" {
  play(() => {
    (manager, dee) = (shipped_up_to_2_0(), invited("dee", :deputy))
    withdraw(manager, "1.0")
    earlier = (register_of(dee), newest_lines(dee))
    only_managers = "Only a manager can withdraw or reinstate a release."
    expect dee.send(deciding(dee, :withdraw, "2.0")) fails e and e.message == only_managers
    expect dee.send(deciding(dee, :reinstate, "1.0")) fails e and e.message == only_managers
    expect manager.send(deciding(manager, :withdraw, "2.1")) fails e
      and e.message == "2.1 is a draft, so it can't be withdrawn or reinstated."
    expect manager.send(deciding(manager, :reinstate, "2.0")) fails e
      and e.message == "2.0 isn't withdrawn."
    expect manager.send(deciding(manager, :withdraw, "1.0")) fails e
      and e.message == "1.0 is already withdrawn."
    expect (register_of(dee), newest_lines(dee)) == earlier
  })
}

test "a withdrawal is refused if its effects have changed since they were seen" {
  play(() => {
    manager = shipped_up_to_2_0()
    behind = deciding(manager, :withdraw, "2.0")
    match each(0..4) {
      0 => add_copy(manager, "2.2", of: "2.1")
      1 => _ = manager.send(Server.kinds.add("Trash", "", none))
      2 => declare(manager, "2.1", "Notes", "blocks", ["blocks"])
      else => {
        withdraw(manager, "2.0")
        reinstate(manager, "2.0")
      }
    }

    earlier = (register_of(manager), newest_lines(manager))
    expect manager.send(behind) fails e and e.code == "changed_elsewhere"
    expect (register_of(manager), newest_lines(manager)) == earlier
    withdraw(manager, "2.0")
  })
}

test "a change that leaves a withdrawal's effects alone doesn't stop it" {
  play(() => {
    manager = shipped_up_to_2_0()
    loaded = deciding(manager, :withdraw, "2.0")
    approve(manager, "2.1")
    withdraw(manager, "1.0")
    manager.send(loaded)
    expect way_back_of(manager, "2.1") is none
  })
}

test "an approval is refused after any withdrawal, even one that was undone" {
  play(() => {
    (manager, dee) = (shipped_up_to_2_0(), invited("dee", :deputy))
    (loaded, version) = (approving(dee, "2.1"), each("1.0", "2.0"))
    withdraw(manager, version)
    expect dee.send(loaded) fails e and e.code == "changed_elsewhere"
    reinstate(manager, version)
    expect dee.send(loaded) fails e and e.code == "changed_elsewhere"
    approve(dee, "2.1")
  })
}

test "a withdrawal is saved once, even if the server crashes or its disk fails" {
  set_time_limit(5m)
  play(() => {
    manager = shipped_up_to_2_0()
    (same_call, withdrawal) =
      (manager.with_header("idempotency-key", "k1"), deciding(manager, :withdraw, "2.0"))
    _ = simulate(() => same_call.post_call(withdrawal))
    same_call.send(withdrawal)
    expect register_of(manager).decision_count == 1 and way_back_of(manager, "2.1") is none
  })
}

// ## What the page says of a withdrawn release

test "a withdrawn release is marked, and keeps its verdicts and its own way back" with test_tabs {
  play(() => {
    manager = shipped_up_to_2_0()
    approve(manager, "2.1")
    withdraw(manager, "2.1")
    tab = manager.open_tab("/?from=3.0&to=2.1")
    expect tab.texts(css(".current .card"))[0] == "Newest approved 2.0 No way back Draw in a note"
    expect tab.texts(css("th"))[1..4] == ["3.0", "2.1 Withdrawn", "2.0"]
    expect tab.texts(css("td:first-child"))[..3] == ["3.0 Draft", "2.1 Withdrawn", "2.0 Approved"]
    expect tab.is_visible("2.1 to 2.0: Safe") and tab.is_visible("2.0 to 2.1: Safe")

    declare(manager, "3.0", "Settings", "json", ["json"])
    tab.reload()
    expect tab.is_visible("This rollback is safe.")
    expect tab.is_visible("2.1 was withdrawn, so it doesn't count as a way back.")
    tab.click("Releases")
    expect tab.texts(css("td")).chunks(5).map(row => "{row[0]}|{row[2]}|{row[3]}")[..3]
      == ["3.0|Draft|No way back", "2.1|Withdrawn|Back to 2.0", "2.0|Approved|No way back"]
  })
}

test "a draft's way back passes over a withdrawn release, and doesn't call it unsafe"
    with test_tabs {
  play(() => {
    (manager, ann, dee) = (shipped_up_to_2_0(), invited("ann"), invited("dee", :deputy))
    approve(manager, "2.1")
    add_copy(ann, "2.2", of: "2.1")
    (loaded, tab) = (approving(dee, "2.2"), open_release(dee, "2.2"))
    expect tab.is_visible("There's a way back, to 2.1")
    tab.click("Review and approve")

    withdraw(manager, "2.1")
    expect dee.send(loaded) fails e and e.code == "changed_elsewhere"
    wait(15s)
    tab.click("Approve and freeze")
    expect tab.has_text(css("body"), "changed since") and not release_of(ann, "2.2").is_approved()
    expect tab.is_visible("There's a way back, to 2.0")
    expect tab.is_visible("2.1 was withdrawn, so it's passed over.")
      and tab.texts(css(".cautions li")) == []
    tab.click("Approve and freeze")
    expect tab.is_visible("dee approved it with a way back to 2.0.")
  })
}

test "an approver is warned of an upgrade from a withdrawn release, but not of one to it"
    with test_tabs {
  play(() => {
    (manager, ann) = (shipped_up_to_2_0(), invited("ann"))
    approve(manager, "2.1")
    withdraw(manager, "2.1")
    add_copy(ann, "2.2", of: "2.0")
    declare(ann, "2.2", "Tags", "flat", ["flat"])
    tab = open_release(manager, "2.2")
    expect tab.is_visible("There's a way back, to 2.0")
    expect tab.texts(css(".cautions li")) == ["Upgrading from 2.1 is unsafe: Can't read Tags."]

    add_copy(ann, "2.0.1", of: "2.0")
    declare(ann, "2.0.1", "Notes", "text", ["text", "markdown"])
    expect open_release(manager, "2.0.1").texts(css(".cautions li")) == []
    reinstate(manager, "2.1")
    expect open_release(manager, "2.0.1").texts(css(".cautions li"))
      == ["Upgrading to 2.1 is unsafe: Can't read Notes."]
  })
}

test "each release that's passed over is named and warned of, even if none is left" with test_tabs {
  play(() => {
    manager = shipped_up_to_2_0()
    for version in ["2.0", "1.2", "1.0"] { withdraw(manager, version) }
    tab = open_release(manager, "2.1")
    expect tab.texts(css(".standing hgroup p")) == [
      "Going back to 1.1: Can't read Tags, Sketches.",
      "2.0, 1.2 were withdrawn, so they're passed over.",
    ]
    expect tab.texts(css(".cautions li")) == ["Upgrading from 1.1 is unsafe: Can't read Notes."]

    withdraw(manager, "1.1")
    tab.reload()
    expect tab.texts(css(".standing hgroup p")) == [
      "No older release is left to go back to.",
      "2.0, 1.2, 1.1, 1.0 were withdrawn, so they're passed over.",
    ]
    expect tab.texts(css(".cautions li")) == [
      "Upgrading from 1.1 is unsafe: Can't read Notes.",
      "Upgrading from 1.0 is unsafe: Can't read Notes.",
    ]
  })
}

// ## Deciding through the page

test "a manager sees what a withdrawal changes, and both reasons outlast a restart" with test_tabs {
  set_time_limit(2m)
  play(() => {
    (manager, dee) = (shipped_up_to_2_0(), invited("dee", :deputy))
    approve(dee, "2.1")
    tab = open_release(manager, "2.0")
    tab.click("Withdraw")
    expect tab.texts(css(".changes tbody tr")) == ["2.1 Back to 2.0 No way back"]
    tab.type("Reason", "It loses sketches.")
    tab.set_network(each(:ok, :lost_reply(1)))
    tab.click("Withdraw 2.0")
    wait(45s)
    expect tab.count(css("dialog")) == 0 and tab.is_visible("Withdrawn")

    tab.click("Reinstate")
    expect tab.texts(css(".changes tbody tr")) == ["2.1 No way back Back to 2.0"]
    tab.type("Reason", "That was a bad disk.")
    tab.click("Reinstate 2.0")
    kill()
    start([])
    record = open_release(dee, "2.0")
    expect record.texts(css(".withdrawals p span"))
      == ["Release manager withdrew it.", "Release manager reinstated it."]
    expect record.texts(css(".withdrawals blockquote"))
      == ["It loses sketches.", "That was a bad disk."]
    expect record.texts(css(".withdrawals small")).all(time => time.starts_with("Mar 1, 2027"))
  })
}

test "a reason can't be blank, invisible or longer than an approval's note" with test_tabs {
  set_time_limit(2m)
  play(() => {
    tab = open_release(shipped_up_to_2_0(), "1.2")
    tab.click("Withdraw")
    expect tab.is_visible("It changes no release's way back")
    for reason in [Text("   "), "\u{a0}\u{200b}", "é".repeat(501)] {
      tab.type("Reason", reason)
      tab.click("Withdraw 1.2")
      expect tab.is_visible("Give a reason of up to 500 characters.")
    }

    tab.type("Reason", "é".repeat(500))
    tab.click("Withdraw 1.2")
    expect tab.is_visible("1.2 is withdrawn.")
  })
}

test "only a manager is offered a withdrawal, and only of an approved release" with test_tabs {
  play(() => {
    manager = shipped_up_to_2_0()
    withdraw(manager, "1.0")
    other = invited("ann", each(:viewer, :developer, :deputy))
    expect not open_release(manager, "2.1").is_visible("Withdraw")
    expect not open_release(other, "2.0").is_visible("Withdraw")
    expect not open_release(other, "1.0").is_visible("Reinstate")
  })
}

test "a manager is stopped once if a withdrawal's effects change while their dialog is open"
    with test_tabs {
  set_time_limit(2m)
  play(() => {
    (tab, ann) = (open_release(shipped_up_to_2_0(), "2.0"), invited("ann"))
    tab.click("Withdraw")
    tab.type("Reason", "It crashes.")
    add_copy(ann, "2.0.1", of: "2.0")
    wait(15s)
    tab.click("Withdraw 2.0")
    expect tab.has_text(css("body"), "changed since") and way_back_of(ann, "2.1") == "2.0"
    expect tab.texts(css(".changes td:first-child")) == ["2.1", "2.0.1"]
    tab.click("Withdraw 2.0")
    expect way_back_of(ann, "2.1") is none
  })
}

test "another manager's withdrawal doesn't turn an open dialog into a reinstatement"
    with test_tabs {
  set_time_limit(2m)
  play(() => {
    (tab, max) = (open_release(shipped_up_to_2_0(), "2.0"), invited("max", :manager))
    tab.click("Withdraw")
    withdraw(max, "2.0")
    wait(15s)
    expect tab.is_visible("2.0 has already been withdrawn.")
      and tab.texts(css("dialog button")) == ["Close"]
  })
}
