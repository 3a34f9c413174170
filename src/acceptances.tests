import calls { Edit }
import test_tabs { css, in_row }
import server/scenarios { TestClient, kill, start, wait }
import ../share/details { KindDetails }
import ../share/effects { WayBackChange }
import ../share/register { Declaration, Name }
import ./corrections
import ./kinds
import ./main { play }
import ./sample {
  accept, accepting, add_copy, approve, approving, declare, effects_of, kind_of, list_attachments,
  newest_lines, open_approval_dialog, open_release, propose, propose_tags, proposing, register_of,
  release_of, removing_format, removing_kind, shipped_up_to_2_0, way_back_of, writing,
}
import ./team { invited }

with scenarios

fn reads(member: TestClient, version: Str, kind: Str) -> List<Name> {
  release_of(member, version).declaration(kind_of(member, kind)).reads
}

test "an accepted correction counts in ways back and new copies, and changes no draft or approval" {
  play(() => {
    (manager, ann, dee) = (shipped_up_to_2_0(), invited("ann"), invited("dee", :deputy))
    add_copy(ann, "1.9", of: "2.0")
    (draft, approval) = (release_of(ann, "1.9"), release_of(ann, "2.0").approval)
    id = propose(ann, "1.2 to 2.0", "Tags", "flat", ["flat"])
    expect way_back_of(ann, "2.1") == "2.0"
    expect dee.send(accepting(dee, id)) fails e
      and e.message == "Only a manager can accept a correction."
    expect effects_of(manager, id).changes
      == [WayBackChange { version: "2.1", was: "2.0", now: none }]

    accept(manager, id)
    expect newest_lines(ann)[0]
      == "Release manager accepted the correction of Tags in 1.2 to 2.0, to write flat and read flat"
    expect release_of(ann, "1.9") == draft and release_of(ann, "2.0").approval == approval
    expect manager.send(approving(manager, "2.1", note: "")) fails e
      and e.message.starts_with("Say why")
    add_copy(ann, "2.0.1", of: "2.0")
    expect reads(ann, "2.0.1", "Tags") == ["flat"]
    expect ann.send(proposing(ann, "2.0", "Tags", writing("flat", ["flat"]))) fails e
      and e.message.ends_with("change nothing.")
  })
}

test "the correction that was accepted last counts, whichever was proposed first" {
  play(() => {
    (manager, ann) = (shipped_up_to_2_0(), invited("ann"))
    said: List<List<Name>> = [["text"], ["text", "markdown", "blocks"]]
    ids = said.map(formats => propose(ann, "1.1", "Notes", "text", formats))
    (first, last) = each((0, 1), (1, 0))
    accept(manager, ids[first])
    accept(manager, ids[last])
    kill()
    start([])
    expect reads(ann, "1.1", "Notes") == said[last]

    // What was frozen can be made to count again.
    accept(manager, propose(manager, "1.1", "Notes", "text", ["text", "markdown"]))
    expect reads(ann, "1.1", "Notes") == ["text", "markdown"]
  })
}

test "an acceptance is refused if a way back or what a covered release says has changed since" {
  play(() => {
    (manager, ann) = (shipped_up_to_2_0(), invited("ann"))
    id = propose(ann, "1.0 to 2.0", "Tags", "flat", ["flat"])
    behind = accepting(manager, id)
    match each(0..3) {
      0 => add_copy(ann, "2.2", of: "2.1")
      1 => declare(ann, "2.1", "Tags", "flat", ["flat"])
      // No way back changes.
      else => accept(manager, propose(ann, "1.0", "Tags", "flat", ["flat", "nested"]))
    }

    earlier = (register_of(ann), newest_lines(ann))
    expect manager.send(behind) fails e and e.code == "changed_elsewhere"
    expect (register_of(ann), newest_lines(ann)) == earlier
    accept(manager, id)
  })
}

test "a correction that's closed can't be accepted, and an accepted one can't be closed again" {
  play(() => {
    (manager, ann) = (shipped_up_to_2_0(), invited("ann"))
    ids = ["1.0", "1.1", "1.2"].map(version => propose(ann, version, "Tags", "flat", [
      "flat", "nested",
    ]))
    manager.send(Server.corrections.reject(ids[0], "No."))
    ann.send(Server.corrections.take_back(ids[1]))
    accept(manager, ids[2])
    for i, outcome in ["rejected", "taken back", "accepted"] {
      closed = "That correction has already been {outcome}."
      expect manager.send(accepting(manager, ids[i])) fails e and e.message == closed
      expect manager.send(Server.corrections.reject(ids[i], "No.")) fails e and e.message == closed
      expect ann.send(Server.corrections.take_back(ids[i])) fails e and e.message == closed
    }
  })
}

test "an approval is refused after any acceptance, even one that was undone" {
  play(() => {
    (manager, dee) = (shipped_up_to_2_0(), invited("dee", :deputy))
    loaded = approving(dee, "2.1")
    accept(manager, propose(manager, "1.0", "Tags", "flat", ["flat", "nested"]))
    expect dee.send(loaded) fails e and e.code == "changed_elsewhere"
    accept(manager, propose(manager, "1.0", "Tags", "flat", ["flat"]))
    expect dee.send(loaded) fails e and e.code == "changed_elsewhere"
    approve(dee, "2.1")
  })
}

test "an accepted correction keeps a new kind listed, and leaves it new" {
  play(() => {
    (manager, ann, dee) = (shipped_up_to_2_0(), invited("ann"), invited("dee", :deputy))
    list_attachments(ann)
    accept(manager, propose(ann, "1.0 to 2.0", "Attachments", "files", ["files"]))
    expect manager.send(removing_format(manager, "Attachments", "files")) fails e
      and e.message.starts_with("A correction names files")
    expect manager.send(removing_kind(manager, "Attachments")) fails e
      and e.message.starts_with("A correction names this")

    declare(ann, "2.1", "Attachments", "files", ["files"])
    expect way_back_of(ann, "2.1") == "2.0"
    expect dee.send(approving(dee, "2.1")) fails e
      and e.message == "Attachments is new, so it needs a manager."
  })
}

test "a correction isn't accepted under a name that the manager didn't see" {
  play(() => {
    (manager, ann) = (shipped_up_to_2_0(), invited("ann"))
    list_attachments(ann)
    behind = accepting(manager, propose(ann, "2.0", "Attachments", "files", ["files"]))
    renaming = Edit.of(
      KindDetails { name: "Attachments", description: "" },
      KindDetails { name: "Backups", description: "" },
    )
    _ = ann.send(Server.kinds.update(kind_of(ann, "Attachments").id, renaming))
    expect manager.send(behind) fails e and e.code == "changed_elsewhere"
  })
}

// ## Through the page

test "a manager sees the one way back that a correction takes away, and accepts it" with test_tabs {
  set_time_limit(2m)
  play(() => {
    (manager, ann) = (shipped_up_to_2_0(), invited("ann"))
    _ = propose_tags(ann)
    tab = open_release(manager, "2.0")
    tab.click("Review and accept")
    expect tab.texts(css("dialog .says"))
      == ["Proposed writes flat Proposed reads flat Covers 1 release"]
    expect tab.texts(css(".changes tbody tr")) == ["2.1 Back to 2.0 No way back"]
    expect tab.texts(css(".covered tbody tr")) == ["2.0 flat flat nested"]
    tab.set_network(each(:ok, :lost_reply(1)))
    tab.click("Accept it")
    wait(45s)
    expect tab.count(css("dialog")) == 0 and tab.is_visible("Release manager accepted it.")

    tab.click("Grid")
    expect tab.is_visible("2.1 to 2.0: Can't read Tags")
    draft = open_approval_dialog(manager, "2.1")
    draft.click("Approve and freeze")
    expect draft.is_visible("Say why it should ship with no way back.")
  })
}

test "a manager has to look again if another has accepted a rival correction" with test_tabs {
  set_time_limit(2m)
  play(() => {
    (manager, ann, bo, max) =
      (shipped_up_to_2_0(), invited("ann"), invited("bo"), invited("max", :manager))
    anns = propose(ann, "1.1", "Notes", "text", ["text"])
    bos = propose(bo, "1.1", "Notes", "text", ["text", "markdown", "blocks"])
    (loaded, tab) = (accepting(manager, bos), open_release(manager, "1.1"))
    tab.click(in_row("bo proposed it.", "Review and accept"))
    expect tab.is_visible("It changes no release's way back")

    accept(max, anns)
    expect way_back_of(ann, "1.2") is none
    expect manager.send(loaded) fails e and e.code == "changed_elsewhere"
    wait(15s)
    tab.click("Accept it")
    expect tab.has_text(css("body"), "changed since") and way_back_of(ann, "1.2") is none
    expect tab.texts(css(".changes tbody tr")) == ["1.2 No way back Back to 1.1"]
    expect tab.texts(css(".covered tbody tr")) == ["1.1 text text"]

    tab.click("Accept it")
    expect tab.texts(css(".correction :is(.badge, p span)")) == [
      "Counts now",
      "bo proposed it.",
      "Release manager accepted it.",
      "Superseded",
      "ann proposed it.",
      "max accepted it.",
    ]
    expect tab.texts(css(".declarations td"))[..3]
      == ["Notes", "text", "text markdown blocks Frozen as text markdown"]
  })
}

test "an open dialog says so if its correction is taken back" with test_tabs {
  set_time_limit(2m)
  play(() => {
    (manager, ann) = (shipped_up_to_2_0(), invited("ann"))
    id = propose_tags(ann)
    tab = open_release(manager, "2.0")
    tab.click(each("Review and accept", "Reject"))
    ann.send(Server.corrections.take_back(id))
    wait(15s)
    expect tab.is_visible("That correction has already been taken back.")
    expect tab.texts(css("dialog button")) == ["Close"]
  })
}

test "a deputy has to look again after a correction that leaves the way back alone" with test_tabs {
  play(() => {
    (manager, dee) = (shipped_up_to_2_0(), invited("dee", :deputy))
    (loaded, tab) = (approving(dee, "2.1"), open_release(dee, "2.1"))
    accept(manager, propose(manager, "2.0", "Notes", "text", ["text", "markdown"]))
    expect dee.send(loaded) fails e and e.code == "changed_elsewhere"

    tab.reload()
    expect tab.is_visible("There's a way back, to 2.0")
    expect tab.texts(css(".cautions li")) == ["Upgrading from 2.0 is unsafe: Can't read Notes."]
    for step in ["Review and approve", "Approve and freeze"] { tab.click(step) }
    expect tab.is_visible("dee approved it with a way back to 2.0.")
  })
}

// ## What the page says of a corrected release

test "a corrected release is marked, and shows what was frozen where that differs" with test_tabs {
  play(() => {
    (manager, ann) = (shipped_up_to_2_0(), invited("ann"))
    accept(manager, propose_tags(ann))
    accept(manager, propose(ann, "2.0", "Notes", "text", ["text", "markdown"]))
    _ = propose(ann, "1.2", "Tags", "nested", ["nested"])
    tab = open_release(ann, "2.0")
    expect tab.texts(css(".declarations td")).chunks(4).map(row => row[..3].join("|")) == [
      "Notes|text Frozen as markdown|text markdown",
      "Tags|flat|flat Frozen as flat nested",
      "Settings|json|ini json",
      "Sketches|svg|svg",
    ]
    expect tab.texts(css(".history p")).map(line => Text(line.cut_text(" correction").0))[..5] == [
      "Release manager accepted the",
      "ann proposed a",
      "Release manager accepted the",
      "ann proposed a",
      "Release manager approved 2.0 with no way back",
    ]

    tab.click("Grid")
    expect tab.texts(css("th"))[2..5] == ["2.1", "2.0 Corrected", "1.2"]
    expect tab.texts(css("td:first-child"))[2..4] == ["2.0 Approved Corrected", "1.2 Approved"]
    tab.click("Releases")
    expect tab.texts(css("td")).chunks(5).map(row => copy row[2])[2..4]
      == ["Approved Corrected", "Approved"]
  })
}

test "the panel says when a move's answer rests on a correction" with test_tabs {
  play(() => {
    manager = shipped_up_to_2_0()
    id = propose_tags(manager)
    (tab, note) = (manager.open_tab("/?from=2.1&to=2.0"), "This answer rests on a correction.")
    expect tab.is_visible("This rollback is safe.") and not tab.is_visible(note)

    accept(manager, id)
    tab.reload()
    expect tab.is_visible("This rollback makes data unreadable.") and tab.is_visible(note)
    expect tab.texts(css(".findings li"))[..2] == [
      "Notes 2.1 writes markdown, which 2.0 reads.",
      "Tags 2.1 writes nested, which 2.0 can't read. Corrected. As frozen, 2.1 writes nested, which 2.0 reads.",
    ]

    tab.click("Swap")
    expect tab.is_visible("This upgrade is safe.") and not tab.is_visible(note)
    accept(manager, propose(manager, "2.0", "Notes", "text", ["text", "markdown"]))
    tab.reload()
    expect tab.is_visible("This upgrade makes data unreadable.") and tab.is_visible(note)
  })
}

test "a kind's page goes by what counts, and offers to remove nothing that has to stay"
    with test_tabs {
  play(() => {
    manager = shipped_up_to_2_0()
    accept(manager, propose(manager, "1.0 to 1.2", "Settings", "json", ["json"]))
    accept(manager, propose(manager, "2.0", "Settings", "json", ["json"]))
    declare(manager, "2.1", "Settings", "json", ["json"])
    tab = manager.open_tab("/data/{kind_of(manager, "Settings").id}")
    expect tab.texts(css("td")).chunks(5).map(row => row[..4].join("|"))
      == ["ini|||", "json||1.0 – 2.1|1.0 – 2.1"]
    expect not tab.is_visible("Remove ini")

    list_attachments(manager)
    id = propose(manager, "2.0", "Attachments", "files", ["files"])
    tab.visit("/data/{kind_of(manager, "Attachments").id}")
    expect tab.texts(css(".refusals"))
      == ["A correction names this data, so it has to stay listed."]
    expect not tab.is_visible("Remove files")
    manager.send(Server.corrections.take_back(id))
    tab.reload()
    expect tab.is_visible("Remove files") and tab.is_visible("Remove this kind")
  })
}
