import calls { Edit }
import sim
import tasks
import test_tabs { css }
import server/scenarios { TestClient, becomes_true, wait }
import ../share/details { KindDetails, ReleaseContents, ReleaseDetails }
import ../share/register { Declaration }
import ../share/review
import ./kinds
import ./main { play }
import ./releases
import ./sample {
  add_drafts, add_kind, add_release, approve, approving, declare, declaring, edit_details, kind_of,
  open_release, propose_tags, register_of, release_of, removing_kind, shipped_up_to_2_0,
}
import ./team { id_of, invited, signed_in }

with scenarios

fn ways_back(member: TestClient) -> List<Text> {
  current = register_of(member)
  current.releases.map(
    it => "{it.version}: {review.way_back(current, it).map(to => Text(to)) else "none"}"
  )
}

test "the way back is the newest approved older release that's safe" {
  play(() => {
    manager = signed_in("manager")
    add_drafts(manager)
    expect ways_back(manager).all(line => line.ends_with("none"))

    for version in ["1.0", "1.1", "1.2", "2.0"] { approve(manager, version) }
    _ = manager.send(Server.releases.add("1.3", "", release_of(manager, "1.2").id))
    expect ways_back(manager)
      == ["3.0: none", "2.1: 2.0", "2.0: none", "1.3: 1.2", "1.2: 1.1", "1.1: 1.0", "1.0: none"]
  })
}

test "a deputy can approve a release only if it has a way back" {
  play(() => {
    (manager, dee) = (shipped_up_to_2_0(), invited("dee", :deputy))
    expect dee.send(approving(dee, "3.0")) fails e
      and e.message == "3.0 has no way back, so only a manager can approve it."

    dee.send(approving(dee, "2.1", note: ""))
    approval = release_of(dee, "2.1").approval else panic("it was approved")
    expect approval.approver_id == id_of(manager, "dee") and approval.way_back == "2.0"
  })
}

test "a deputy can't make up a way back" {
  play(() => {
    _ = shipped_up_to_2_0()
    dee = invited("dee", :deputy)
    release = release_of(dee, "3.0")
    forged = Review { ..Review.of(register_of(dee), release), way_back: "2.0" }
    expect dee.send(Server.approvals.approve(release.id, Seen.of(forged), "")) fails e
      and e.code == "changed_elsewhere"
  })
}

test "a developer or a viewer can't approve anything" {
  play(() => {
    _ = shipped_up_to_2_0()
    ann = invited("ann", each(:developer, :viewer))
    expect ann.send(approving(ann, "2.1")) fails e
      and e.message == "Only a manager or a deputy can approve a release."
  })
}

test "a manager needs a reason if there's no way back, and at least one kind of data" {
  play(() => {
    manager = signed_in("manager")
    add_release(manager, "1.0")
    expect manager.send(approving(manager, "1.0")) fails e
      and e.message.starts_with("List the app's")
    _ = manager.send(Server.kinds.add("Notes", "", none))
    expect manager.send(approving(manager, "1.0", note: " ")) fails e
      and e.message.starts_with("Say why")
    approve(manager, "1.0")
  })
}

test "not even a manager can change, delete or reapprove an approved release" {
  play(() => {
    manager = shipped_up_to_2_0()
    release = release_of(manager, "2.0")
    (details, contents) = (ReleaseDetails.of(release), ReleaseContents.of(release))
    renumbering = Edit.of(details, ReleaseDetails { ..details, version: "2.5" })
    frozen = "Release 2.0 has been approved, so it's frozen."

    expect manager.send(declaring(manager, "2.0", "Notes", Declaration {})) fails e
      and e.message == frozen
    expect manager.send(Server.releases.update(release.id, renumbering)) fails e
      and e.message == frozen
    expect manager.send(Server.releases.delete(release.id, Seen.of(contents))) fails e
      and e.message == frozen
    expect manager.send(approving(manager, "2.0")) fails e and e.message == frozen
  })
}

test "an approval is refused if anything that it depends on has changed since it was seen" {
  play(() => {
    manager = shipped_up_to_2_0()
    behind = approving(manager, "3.0")
    match each(0..6) {
      0 => declare(manager, "3.0", "Tags", "flat", ["flat"])
      1 => _ = manager.send(Server.kinds.add("Trash", "", none))
      2 => declare(manager, "3.0", "Tags", "nested", ["nested"])  // It only reads less.
      3 => edit_details(manager, "3.0", summary: "Blocks")
      4 => edit_details(manager, "3.0", version: "3.1")
      else => approve(manager, "2.1")
    }

    expect manager.send(behind) fails e and e.message.starts_with("The register has changed")
    approve(manager, register_of(manager).releases[0].version)
  })
}

test "a manager can't approve from what they loaded once the draft reads more" {
  play(() => {
    (manager, ann) = (shipped_up_to_2_0(), invited("ann"))
    loaded = approving(manager, "2.1")
    declare(ann, "2.1", "Notes", "markdown", ["text", "markdown", "blocks"])
    expect manager.send(loaded) fails e and e.code == "changed_elsewhere"
    expect not release_of(ann, "2.1").is_approved()
  })
}

test "an overlooked kind takes away every way back, until it's removed" {
  play(() => {
    manager = shipped_up_to_2_0()
    before = ways_back(manager)
    _ = manager.send(Server.kinds.add("Trash", "", none))
    expect ways_back(manager).all(line => line.ends_with("none"))
    manager.send(removing_kind(manager, "Trash"))
    _ = manager.send(Server.kinds.add("Trash", "", "3.0"))
    expect ways_back(manager) == before
  })
}

test "an approval is refused if a kind has been listed again with another first version"
    with test_tabs {
  play(() => {
    (manager, ann) = (shipped_up_to_2_0(), invited("ann"))
    _ = ann.send(Server.kinds.add("Trash", "", "3.0"))
    (behind, tab) = (approving(manager, "2.1"), open_release(manager, "2.1"))
    tab.click("Review and approve")
    ann.send(removing_kind(ann, "Trash"))
    _ = ann.send(Server.kinds.add("Trash", "", "30"))

    expect manager.send(behind) fails e and e.message.starts_with("The register has changed")
    wait(15s)
    tab.click("Approve and freeze")
    expect tab.has_text(css("body"), "changed since") and not release_of(ann, "2.1").is_approved()
  })
}

test "a blank that was approved can't be hidden by removing or renaming its kind" {
  play(() => {
    manager = shipped_up_to_2_0()
    id = manager.send(Server.kinds.add("Trash", "", none))
    approve(manager, "2.1")
    fixed = "Trash is part of an approved release, so it can't be renamed or removed."
    trash = KindDetails { name: "Trash", description: "" }
    renaming = Edit.of(trash, KindDetails { name: "Bin", description: "" })
    expect manager.send(removing_kind(manager, "Trash")) fails e and e.message == fixed
    expect manager.send(Server.kinds.update(id, renaming)) fails e and e.message == fixed

    describing = Edit.of(trash, KindDetails { name: "Trash", description: "Old notes" })
    _ = manager.send(Server.kinds.update(id, describing))
    expect kind_of(manager, "Trash").description == "Old notes"
  })
}

test "when an approval races with an edit that removes the way back, just one of them is saved" (
  _seed: sim.Seed,
) {
  set_time_limit(5m)
  play(() => {
    (_, dee, ann) = (shipped_up_to_2_0(), invited("dee", :deputy), invited("ann"))
    approval = approving(dee, "2.1")
    change = declaring(ann, "2.1", "Notes", Declaration { writes: :format("blocks") })
    simulate(only: [], () => {
      replies = tasks.map_index(2, i => if i == 0 {
        dee.post_call(approval)
      } else {
        ann.post_call(change)
      })

      expect replies.count(reply => reply.status() == 200) == 1
      expect release_of(ann, "2.1").is_approved() == ways_back(ann).has("2.1: 2.0")
    })
  })
}

test "an approval is saved once, even if the server crashes or its disk fails" {
  set_time_limit(5m)
  play(() => {
    manager = shipped_up_to_2_0()
    (same_call, approval) =
      (manager.with_header("idempotency-key", "k1"), approving(manager, "2.1"))
    _ = simulate(() => same_call.post_call(approval))
    same_call.send(approval)
    expect release_of(manager, "2.1").is_approved()
  })
}

// ## Through the page

test "a deputy approves a release with a way back, and a developer's page freezes" with test_tabs {
  play(() => {
    _ = shipped_up_to_2_0()
    (dee, ann) = (open_release(invited("dee", :deputy), "2.1"), open_release(invited("ann"), "2.1"))
    expect ann.is_visible("A manager or a deputy can approve it.")
      and not ann.is_visible("Review and approve")
    expect dee.is_visible("There's a way back, to 2.0") and dee.count(css(".cautions li")) == 0
    dee.click("Review and approve")
    dee.set_network(each(:ok, :lost_reply(1)))
    dee.click("Approve and freeze")
    expect becomes_true(45s, () => dee.is_visible("2.1 is approved and frozen."))
    expect becomes_true(15s, () => ann.is_visible("dee approved it with a way back to 2.0."))
    expect not ["Edit Tags", "Edit details", "Delete draft"].any(button => ann.is_visible(button))
  })
}

test "only a manager is offered a release with no way back, and is asked why" with test_tabs {
  play(() => {
    manager = open_release(shipped_up_to_2_0(), "3.0")
    dee = open_release(invited("dee", :deputy), "3.0")
    expect dee.is_visible("Only a manager can approve it.")
      and not dee.is_visible("Review and approve")
    expect manager.is_visible("Going back to 2.0: Can't read Notes. Blank for Settings.")
    expect manager.texts(css(".cautions li")) == [
      "Upgrading from 2.0 is unsafe: Blank for Settings.",
      "Approval would freeze a blank for Settings.",
    ]

    manager.click("Review and approve")
    manager.click("Approve and freeze")
    expect manager.is_visible("Say why it should ship with no way back.")
    manager.type("Why should it ship anyway?", "Notes are backed up first.")
    manager.click("Approve and freeze")
    expect manager.is_visible("Release manager approved it with no way back.")
    expect manager.texts(css("blockquote")) == ["Notes are backed up first."]
  })
}

test "a deputy's page gives every reason why they can't approve, and the server the first"
    with test_tabs {
  play(() => {
    (_, ann, dee) = (shipped_up_to_2_0(), invited("ann"), invited("dee", :deputy))
    declare(dee, "2.1", "Settings", "json", ["json"])
    add_kind(ann, "Reminders", "", "4.0", [])
    _ = propose_tags(ann)

    reasons: List<Text> = [
      "Reminders is new, so it needs a manager.",
      "An open correction covers the way back, so only a manager can approve it.",
      "You added or changed 2.1, so someone else has to approve it.",
    ]
    tab = open_release(dee, "2.1")
    expect tab.texts(css(".refusals small")) == reasons and not tab.is_visible("Review and approve")
    expect dee.send(approving(dee, "2.1")) fails e and e.message == reasons[0]
  })
}

test "a manager is stopped once if the way back goes while their dialog is open" with test_tabs {
  play(() => {
    (tab, ann) = (open_release(shipped_up_to_2_0(), "2.1"), invited("ann"))
    tab.click("Review and approve")
    tab.type("Note (optional)", "Looks fine.")
    declare(ann, "2.1", "Notes", "blocks", ["markdown", "blocks"])
    wait(15s)
    tab.click("Approve and freeze")
    expect tab.has_text(css("body"), "changed since") and not release_of(ann, "2.1").is_approved()
    expect tab.is_visible("A device that runs 2.1 can't safely be rolled back.")
    tab.click("Approve and freeze")
    expect tab.is_visible("Release manager approved it with no way back.")
  })
}

test "an approver is warned of a way back that skips a release, and of unreadable own data"
    with test_tabs {
  play(() => {
    manager = shipped_up_to_2_0()
    approve(manager, "2.1")
    declare(manager, "3.0", "Settings", "json", ["json"])
    declare(manager, "3.0", "Notes", "text", ["markdown"])
    expect open_release(manager, "3.0").texts(css(".cautions li")) == [
      "The way back skips 2.1, which isn't safe to return to.",
      "It writes Notes as text, which it can't read itself.",
    ]
  })
}

test "a release that has lost its way back says so, and keeps its record" with test_tabs {
  play(() => {
    manager = shipped_up_to_2_0()
    _ = manager.send(Server.kinds.add("Trash", "", none))
    tab = open_release(manager, "1.2")
    expect tab.is_visible("There's no way back")
      and tab.is_visible("Going back to 1.1: Blank for Trash.")
    expect tab.is_visible("Release manager approved it with a way back to 1.1.")
  })
}

test "an approver is warned of a blank in what a release reads, even if it has a way back"
    with test_tabs {
  play(() => {
    manager = shipped_up_to_2_0()
    declare(manager, "2.1", "Tags", "nested", [])
    tab = open_release(manager, "2.1")
    expect tab.is_visible("There's a way back, to 2.0")
    expect tab.texts(css(".cautions li")) == [
      "Upgrading from 2.0 is unsafe: Blank for Tags.",
      "Approval would freeze a blank for Tags.",
    ]
  })
}

test "an approver is warned that a late hotfix can't upgrade, and can still approve it"
    with test_tabs {
  play(() => {
    (manager, ann, dee) = (shipped_up_to_2_0(), invited("ann"), invited("dee", :deputy))
    approve(manager, "2.1")
    _ = ann.send(Server.releases.add("2.0.1", "", release_of(ann, "2.0").id))
    declare(ann, "2.0.1", "Notes", "text", ["text", "markdown"])

    (tab, warning) = (open_release(dee, "2.0.1"), "Upgrading to 2.1 is unsafe: Can't read Notes.")
    expect tab.is_visible("There's a way back, to 2.0")
    expect tab.texts(css(".cautions li")) == [warning]
    tab.click("Review and approve")
    expect tab.texts(css("dialog .cautions li")) == [warning] and not tab.screen().contains("3.0")
    tab.click("Approve and freeze")
    expect tab.is_visible("dee approved it with a way back to 2.0.")
  })
}
