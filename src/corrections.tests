import calls { Seen }
import test_tabs { css }
import server/scenarios { TestClient, wait }
import ./main { play }
import ./people
import ./sample {
  add_copy, approve, approving, kind_of, list_attachments, newest_lines, open_approval_dialog,
  open_release, propose, propose_tags, proposing, register_of, release_of, removing_format,
  removing_kind, shipped_up_to_2_0, withdraw, writing,
}
import ./team { id_of, invited }

with scenarios

test "a refused proposal adds nothing to the history" {
  play(() => {
    (_, ann, vic) = (shipped_up_to_2_0(), invited("ann"), invited("vic", :viewer))
    earlier = (register_of(ann), newest_lines(ann))
    expect vic.send(proposing(vic, "2.0", "Tags", writing("flat", ["flat"]))) fails e
      and e.kind is :forbidden
    for range in ["2.1", "1.0 to 2.1"] {
      expect ann.send(proposing(ann, range, "Tags", writing("flat", ["flat"]))) fails e
        and e.message == "2.1 is still a draft, so edit it instead."
    }

    expect ann.send(proposing(ann, "2.0 to 1.0", "Tags", writing("flat", ["flat"]))) fails e
      and e.message == "1.0 is older than 2.0. Start with the older one."
    expect ann.send(proposing(ann, "2.0", "Tags", writing("flat", ["tree"]))) fails e
      and e.message.starts_with("tree isn't a format of Tags.")
    unchanged = "That's what already counts, so it would change nothing."
    expect ann.send(proposing(ann, "1.0", "Tags", writing("flat", ["flat"]))) fails e
      and e.message == unchanged
    expect ann.send(proposing(ann, "2.0", "Tags", writing("flat", [
      "nested", "flat", "flat",
    ]))) fails e and e.message == unchanged
    expect proposal_status(ann, reason: "   ") == 400
    expect (register_of(ann), newest_lines(ann)) == earlier
    expect proposal_status(ann, reason: "Why not.") == 200
  })
}

// A blank reason doesn't fit the export's type, so this writes the call out.
fn proposal_status(member: TestClient, reason: Str) -> Int {
  (id, kind_id) = (release_of(member, "2.0").id, kind_of(member, "Tags").id)
  body = """
    \{"first_id": "{id}", "last_id": "{id}", "kind_id": "{kind_id}", "reason": "{reason}",
    "declaration": \{"writes": "nothing", "reads": []}}
    """
  member.with_header("idempotency-key", "k{reason.size}")
    .post("/_calls/corrections/propose", body)
    .status()
}

test "a correction covers the approved releases in its range, withdrawn or not, and no later one" {
  play(() => {
    (manager, ann) = (shipped_up_to_2_0(), invited("ann"))
    add_copy(ann, "1.1.1", of: "1.1")
    add_copy(ann, "2.0-beta", of: "2.0")
    approve(manager, "2.0-beta")
    withdraw(manager, "1.2")
    releases = register_of(ann).releases
    _ = propose(ann, "1.1 to 2.0", "Tags", "flat", ["flat"])
    expect register_of(ann).releases == releases

    approve(manager, "1.1.1")
    now = register_of(ann)
    expect now.releases.filter(it => now.corrections[0].covers(it)).map(it => Text(it.version))
      == ["2.0", "2.0-beta", "1.2", "1.1"]
  })
}

test "only a manager rejects a correction, only its author takes it back, and either is final" {
  play(() => {
    (manager, ann, dee) = (shipped_up_to_2_0(), invited("ann"), invited("dee", :deputy))
    (first, second) = (propose_tags(ann), propose(ann, "1.0 to 2.0", "Tags", "flat", ["flat"]))
    for other in [invited("bo"), copy manager] {
      expect other.send(Server.corrections.take_back(first)) fails e
        and e.message == "Only whoever proposed a correction can take it back."
    }

    expect dee.send(Server.corrections.reject(first, "No.")) fails e and e.kind is :forbidden
    manager.send(Server.corrections.reject(first, "It does read them."))
    ann.send(Server.corrections.take_back(second))
    expect ann.send(Server.corrections.take_back(first)) fails e
      and e.message == "That correction has already been rejected."
    expect manager.send(Server.corrections.reject(second, "No.")) fails e
      and e.message == "That correction has already been taken back."

    expect newest_lines(ann)[..4] == [
      "ann took back the correction of Tags in 1.0 to 2.0, to write flat and read flat",
      "Release manager rejected the correction of Tags in 2.0, to write flat and read flat: It does read them.",
      "ann proposed a correction of Tags in 1.0 to 2.0, to write flat and read flat: We tried it.",
      "ann proposed a correction of Tags in 2.0, to write flat and read flat: We tried it.",
    ]
  })
}

test "an open correction keeps its kind and formats listed, until it comes to nothing" {
  play(() => {
    (manager, ann) = (shipped_up_to_2_0(), invited("ann"))
    list_attachments(ann)
    id = propose(ann, "2.0", "Attachments", "files", [])
    expect manager.send(removing_format(manager, "Attachments", "files")) fails e
      and e.message == "A correction names files, so it has to stay listed."
    expect manager.send(removing_kind(manager, "Attachments")) fails e
      and e.message == "A correction names this data, so it has to stay listed."

    if each(true, false) {
      ann.send(Server.corrections.take_back(id))
    } else {
      manager.send(Server.corrections.reject(id, "No."))
    }

    ann.send(removing_format(ann, "Attachments", "files"))
    ann.send(removing_kind(ann, "Attachments"))
    expect register_of(ann).corrections[0].subject(register_of(ann).kinds) == "Attachments in 2.0"
  })
}

test "only a manager can approve while an open correction covers the way back" with test_tabs {
  play(() => {
    (manager, ann, dee) = (shipped_up_to_2_0(), invited("ann"), invited("dee", :deputy))
    (loaded, tab) = (approving(dee, "2.1"), open_release(dee, "2.1"))
    tab.click("Review and approve")
    _ = propose_tags(ann)

    refusal = "An open correction covers the way back, so only a manager can approve it."
    expect dee.send(loaded) fails e and e.message == refusal
    wait(15s)
    expect tab.texts(css("dialog [role=alert]")) == [refusal]
      and not tab.is_visible("Approve and freeze")
    tab.click("Close")
    expect tab.texts(css(".refusals")) == [refusal] and not tab.is_visible("Review and approve")
    tab.click("Grid")
    expect tab.is_visible("2.1 to 2.0: Safe")

    office = open_approval_dialog(manager, "2.1")
    expect office.texts(css("dialog .cautions li")) == [
      "The way back to 2.0 is in doubt, so approval takes a manager. An open correction would set Tags in 2.0 to write flat and read flat.",
    ]
    office.click("Approve and freeze")
    expect office.is_visible("Release manager approved it with a way back to 2.0.")
  })
}

test "a deputy isn't held up by a correction that's closed, or that covers other releases" {
  play(() => {
    (manager, ann, dee) = (shipped_up_to_2_0(), invited("ann"), invited("dee", :deputy))
    loaded = approving(dee, "2.1")
    _ = propose(ann, "1.0 to 1.2", "Tags", "flat", ["flat", "nested"])
    manager.send(Server.corrections.reject(propose_tags(ann), "No."))
    ann.send(Server.corrections.take_back(propose_tags(ann)))
    dee.send(loaded)
    expect release_of(dee, "2.1").approval?.way_back == "2.0"
  })
}

// ## Through the page

test "a developer proposes a correction, which shows on each release that it covers"
    with test_tabs {
  play(() => {
    (_, ann) = (shipped_up_to_2_0(), invited("ann"))
    tab = open_release(ann, "2.0")
    tab.click("Correct Tags")
    expect tab.texts(css("[name=first_id] option")) == ["2.0", "1.2", "1.1", "1.0"]
    tab.type("Reason", "   ")
    tab.click("Propose")
    expect tab.is_visible("Give a reason of up to 500 characters.")
    tab.type("Reason", "It shows no tags.")
    tab.click("Propose")
    expect tab.is_visible("That's what already counts, so it would change nothing.")

    tab.click("Reads nested")
    tab.type("From release", "1.2")
    tab.set_network(each(:ok, :lost_reply(1)))
    tab.click("Propose")
    wait(45s)
    expect tab.count(css("dialog")) == 0
    for page in [copy tab, open_release(ann, "1.2")] {
      expect page.texts(css(".correction :is(h3, .badge, .says, p span, blockquote)")) == [
        "Tags in 1.2 to 2.0",
        "Open",
        "Writes flat Reads flat Covers 2 releases",
        "ann proposed it.",
        "It shows no tags.",
      ]
    }

    expect open_release(ann, "1.1").count(css(".correction")) == 0
  })
}

test "a rejected correction stays on the page, and so does one that was taken back" with test_tabs {
  play(() => {
    (manager, ann, dee) = (shipped_up_to_2_0(), invited("ann"), invited("dee", :deputy))
    _ = propose_tags(ann)
    office = open_release(manager, "2.0")
    office.click("Reject")
    office.type("Reason", "It does read them.")
    office.click("Reject it")

    _ = propose(ann, "2.0", "Notes", "text", ["text"])
    tab = open_release(ann, "2.0")
    for step in ["Take back", "Take it back"] { tab.click(step) }
    approve(dee, "2.1")
    expect release_of(dee, "2.1").approval?.way_back == "2.0"
    expect open_release(dee, "2.0")
        .texts(css(".correction :is(h3, .badge, p span, blockquote, button)"))
      == [
        "Notes in 2.0",
        "Taken back",
        "ann proposed it.",
        "We tried it.",
        "ann took it back.",
        "Tags in 2.0",
        "Rejected",
        "ann proposed it.",
        "We tried it.",
        "Release manager rejected it.",
        "It does read them.",
      ]
  })
}

test "nobody is offered a button for a correction that they can't use" with test_tabs {
  play(() => {
    (manager, ann) = (shipped_up_to_2_0(), invited("ann"))
    _ = propose_tags(ann)
    expect offered_to(manager) == ["Correct Tags", "Review and accept", "Reject"]
    expect offered_to(ann) == ["Correct Tags", "Take back"]
    expect offered_to(invited("dee", :deputy)) == ["Correct Tags"]
    expect not open_release(manager, "2.1").is_visible("Correct Tags")
    _ = manager.send(Server.people.set_role(id_of(manager, "ann"), :viewer))
    expect offered_to(ann) == []
  })
}

fn offered_to(member: TestClient) -> List<Text> {
  tab = open_release(member, "2.0")
  buttons: List<Text> = ["Correct Tags", "Review and accept", "Reject", "Take back"]
  buttons.filter(label => tab.is_visible(label))
}
