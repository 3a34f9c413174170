// A deputy can't make their own way back, by changing a draft or by removing a kind of data.
import calls { Edit, ExportCall, Seen }
import test_tabs { BrowserTab, css }
import server/scenarios { TestClient, kill, start }
import ../share/register { Declaration, Remark }
import ./account
import ./formats
import ./kinds
import ./main { play }
import ./people
import ./releases
import ./roles { Role }
import ./sample {
  accept, add_copy, add_kind, approve, approving, declare, declaring, edit_details, kind_of,
  newest_lines, open_release, propose, proposing, register_of, release_of, removing_kind,
  shipped_up_to_2_0,
}
import ./team { id_of, invited }
import ./corrections

with scenarios

fn is_refused_own_draft(deputy: TestClient, version: Str) -> Bool {
  reply = deputy.post_call(approving(deputy, version))
  reply.status() == 403
    and reply.contains("You added or changed {version}, so someone else has to approve it.")
}

test "a deputy can't give a draft a way back and then approve it, though a manager can" {
  play(() => {
    (manager, dee) = (shipped_up_to_2_0(), invited("dee", :deputy))
    declare(manager, "3.0", "Settings", "json", ["json"])
    declare(dee, "3.0", "Notes", "markdown", ["markdown", "blocks"])
    expect is_refused_own_draft(dee, "3.0")
    manager.send(approving(manager, "3.0", note: ""))
  })
}

test "a change counts even if it was undone, or made under another name or role" with test_tabs {
  play(() => {
    manager = shipped_up_to_2_0()
    (dee, eve, bo) = (invited("dee", :deputy), invited("eve", :deputy), invited("bo"))
    summary = release_of(dee, "2.1").summary
    edit_details(dee, "2.1", summary: "Something else")
    edit_details(dee, "2.1", summary: summary)
    _ = dee.send(Server.account.rename(Edit.of("dee", "Deirdre")))
    expect is_refused_own_draft(dee, "2.1")
    tab = open_release(dee, "2.1")
    expect tab.is_visible("You added or changed 2.1, so someone else has to approve it.")
      and not tab.is_visible("Review and approve")
    approve(eve, "2.1")

    _ = bo.send(Server.releases.add("2.2", "", release_of(bo, "2.1").id))
    _ = manager.send(Server.people.set_role(id_of(manager, "bo"), :deputy))
    expect is_refused_own_draft(bo, "2.2")
    approve(dee, "2.2")
  })
}

type Work = add | renumber | summarize | declare | save_unchanged | change_the_original

test "each way of changing a draft counts, in any role, however long ago" {
  set_time_limit(5m)
  play(() => {
    (manager, work) = (shipped_up_to_2_0(), Work.all[each(0..Work.all.size)])
    dee = invited("dee", each(Role.developer, :deputy, :manager))
    if work is :change_the_original { edit_details(dee, "2.1", summary: "Copied later") }
    adder = if work is :add { copy dee } else { copy manager }
    add_copy(adder, "2.2", of: "2.1")
    match work {
      :renumber => edit_details(dee, "2.2", version: "2.2.0")
      :summarize => edit_details(dee, "2.2", summary: "Mine")
      :declare => declare(dee, "2.2", "Tags", "flat", ["flat", "nested"])
      :save_unchanged => declare(dee, "2.2", "Tags", "nested", ["nested", "flat"])
      :add | :change_the_original => {}
    }

    // That's more than the release's page shows of its history.
    for i in 0..12 {
      edit_details(manager, "2.2", summary: if i % 2 == 0 { "Even" } else { "Odd" })
    }

    _ = manager.send(Server.people.set_role(id_of(manager, "dee"), :deputy))
    kill()
    start([])
    if work is :save_unchanged | :change_the_original {
      approve(dee, "2.2")
    } else {
      expect is_refused_own_draft(dee, release_of(dee, "2.2").version)
    }
  })
}

fn save_untouched(member: TestClient, version: Str, kind: Str) -> BrowserTab {
  tab = open_release(member, version)
  for step in ["Edit {kind}", "Save"] { tab.click(step) }
  expect tab.count(css("dialog")) == 0
  tab
}

test "an untouched save isn't work, in a copy of a release that was corrected to nothing or a blank"
    with test_tabs {
  play(() => {
    (manager, ann, dee) = (shipped_up_to_2_0(), invited("ann"), invited("dee", :deputy))
    accept(manager, propose(manager, "1.2", "Sketches", "svg", ["svg"]))
    accept(manager, manager.send(proposing(manager, "1.2", "Sketches", Declaration {
      writes: :nothing,
    })))

    add_copy(ann, "1.2.1", of: "1.2")
    _ = save_untouched(dee, "1.2.1", "Sketches")
    expect newest_lines(ann)[0] == "ann added release 1.2.1, as a copy of 1.2"
    approve(dee, "1.2.1")
    expect release_of(ann, "1.2.1").approval?.way_back == "1.2"

    accept(manager, manager.send(proposing(manager, "2.0", "Notes", Declaration {})))
    add_copy(ann, "2.0.1", of: "2.0")
    tab = save_untouched(dee, "2.0.1", "Notes")
    expect newest_lines(ann)[0] == "ann added release 2.0.1, as a copy of 2.0"
    expect not tab.screen().contains("You added or changed")
  })
}

fn expect_removal_refused(member: TestClient, name: Str, refusal: Str) {
  expect member.send(removing_kind(member, name)) fails e and e.message == refusal
  tab = member.open_tab("/data/{kind_of(member, name).id}")
  expect tab.is_visible(refusal) and not tab.is_visible("Remove this kind")
}

test "only a manager or whoever listed a kind can remove it" with test_tabs {
  play(() => {
    (manager, ann, dee) = (shipped_up_to_2_0(), invited("ann"), invited("dee", :deputy))
    id = ann.send(Server.kinds.add("Test", "", none))
    for other in [invited("bo"), copy dee] {
      expect_removal_refused(other, "Test", "Only a manager or whoever listed Test can remove it.")
    }

    tab = (if each(true, false) { ann } else { manager }).open_tab("/data/{id}")
    tab.click("Remove this kind")
    tab.click("Remove")
    expect register_of(dee).kinds.size == 4
    approve(dee, "2.1")
    expect release_of(dee, "2.1").approval?.way_back == "2.0"
  })
}

test "a kind that has to stay listed has no button to remove it, and says why" with test_tabs {
  play(() => {
    manager = shipped_up_to_2_0()
    id = manager.send(Server.kinds.add("Trash", "", none))
    manager.send(Server.formats.add(id, "bin", ""))
    declare(manager, "3.0", "Trash", "bin", ["bin"])
    (name, refusal) = each(
      ("Trash", "Release 3.0 has a declaration for this data, so it has to stay listed."),
      ("Notes", "Notes is part of an approved release, so it can't be renamed or removed."),
    )
    expect_removal_refused(manager, name, refusal)
  })
}

test "the page and the server give the reasons for keeping a kind in the same order"
    with test_tabs {
  play(() => {
    (_, ann, bo) = (shipped_up_to_2_0(), invited("ann"), invited("bo"))
    add_kind(bo, "Trash", "", none, ["bin"])
    declare(bo, "3.0", "Trash", "bin", ["bin"])
    id = propose(bo, "2.0", "Trash", "bin", ["bin"])
    expect_removal_refused(ann, "Trash", "A correction names this data, so it has to stay listed.")

    bo.send(Server.corrections.take_back(id))
    expect_removal_refused(
      ann,
      "Trash",
      "Release 3.0 has a declaration for this data, so it has to stay listed.",
    )

    _ = bo.send(declaring(bo, "3.0", "Trash", Declaration {}))
    expect_removal_refused(ann, "Trash", "Only a manager or whoever listed Trash can remove it.")
  })
}

test "of the drafts that keep a kind, the page names the lowest and the server the first added"
    with test_tabs {
  play(() => {
    manager = shipped_up_to_2_0()
    add_kind(manager, "Trash", "", none, ["bin"])
    declare(manager, "3.0", "Trash", "bin", ["bin"])
    add_copy(manager, "2.9", of: "3.0")
    tab = manager.open_tab("/data/{kind_of(manager, "Trash").id}")
    expect tab.has_text(css(".refusals"), "Release 2.9 has a declaration")
    expect manager.send(removing_kind(manager, "Trash")) fails e
      and e.message.starts_with("Release 3.0 has a declaration")
  })
}
