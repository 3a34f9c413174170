import test_tabs { BrowserTab, css }
import server/scenarios { TestClient, wait }
import ../share/register { Format }
import ./formats
import ./main { play }
import ./sample {
  accept, add_copy, add_drafts, add_kind, declare, declaring, edit_details, kind_of, newest_lines,
  open_release, proposing, register_of, release_of, removing_format, removing_kind, says,
  way_back_of, writing,
}
import ./overview
import ./releases
import ./kinds
import ./team { invited, signed_in }

with scenarios

// Returns what the table says that the release writes and reads.
fn shown(tab: BrowserTab, kind: Str) -> Text {
  cells = tab.texts(css(".declarations td"))
  at = cells.find(kind) else panic("no such row")
  "{cells[at + 1]}: {cells[at + 2]}"
}

// Opens a kind's form, chooses what it writes, and ticks or unticks some of the formats it reads.
fn fill_in(tab: BrowserTab, kind: Str, writes: Str, toggled: [Str]) {
  tab.click("Edit {kind}")
  tab.type("It writes", writes)
  for format in toggled { tab.click("Reads {format}") }
}

test "a new release is blank until a developer fills it in" with test_tabs {
  play(() => {
    ann = invited("ann")
    add_drafts(ann)
    tab = ann.open_tab("/releases/{ann.send(Server.releases.add("1.3", "", none))}")
    expect shown(tab, "Notes") == "Blank: Blank" and shown(tab, "Sketches") == "Nothing: Nothing"

    fill_in(tab, "Notes", "markdown", ["markdown", "text"])
    tab.click("Save")

    fill_in(tab, "Tags", "(Nothing)", [])
    tab.click("Save")
    fill_in(tab, "Settings", "json", ["ini"])
    tab.click("Save")
    expect shown(tab, "Notes") == "markdown: text markdown"
    expect shown(tab, "Tags") == "Nothing: Nothing"
    expect shown(tab, "Settings") == "json: ini Not what it writes"

    fill_in(tab, "Notes", "(Blank: not known yet)", ["text"])
    tab.click("Save")
    expect shown(tab, "Notes") == "Blank: markdown"
  })
}

test "a release can start as a copy of another, and then goes its own way" with test_tabs {
  play(() => {
    ann = invited("ann")
    add_drafts(ann)
    tab = ann.open_tab("/releases")
    tab.click("Add a release")
    tab.type("Version", "1.1.1")
    tab.type("Declarations", "Copy from 1.1")
    tab.click("Add")
    declare(ann, "1.1", "Notes", "blocks", ["blocks"])
    tab.reload()
    expect shown(tab, "Notes") == "text: text markdown"
  })
}

test "two developers can edit different kinds at once, but not overwrite the same one"
    with test_tabs {
  play(() => {
    (ann, bo) = (invited("ann"), invited("bo"))
    add_drafts(ann)
    behind = declaring(bo, "3.0", "Settings", Declaration { writes: :nothing })
    tab = open_release(ann, "3.0")
    fill_in(tab, "Settings", "json", ["json"])
    declare(bo, "3.0", "Tags", "flat", ["flat"])
    tab.click("Save")
    expect shown(tab, "Settings") == "json: json" and shown(tab, "Tags") == "flat: flat"
    expect bo.send(behind) fails e and e.code == "changed_elsewhere"
  })
}

test "a form can still be saved if a format that's ticked in it is removed" with test_tabs {
  play(() => {
    (ann, bo) = (invited("ann"), invited("bo"))
    add_drafts(ann)
    tab = open_release(ann, "3.0")
    fill_in(tab, "Sketches", "(Nothing)", ["strokes"])
    bo.send(removing_format(bo, "Sketches", "strokes"))
    wait(15s)
    tab.click("Save")
    expect shown(tab, "Sketches") == "Nothing: svg"
  })
}

test "going to add a missing format keeps what has been chosen so far" with test_tabs {
  set_time_limit(2m)
  play(() => {
    ann = invited("ann")
    add_drafts(ann)
    tab = open_release(ann, "3.0")
    fill_in(tab, "Settings", "json", ["ini", "json"])
    tab.click("Add a format")
    ann.send(Server.formats.add(kind_of(ann, "Settings").id, "toml", ""))
    wait(15s)
    expect tab.is_visible("Reads toml")
    tab.click("Reads toml")
    tab.click("Save")
    expect shown(tab, "Settings") == "json: ini json toml"
  })
}

test "no link in a dialog's form takes the tab away from it" with test_tabs {
  set_time_limit(2m)
  play(() => {
    manager = sample.shipped_up_to_2_0()
    (release, kind) =
      ("/releases/{sample.release_of(manager, "3.0").id}", "/data/{kind_of(manager, "Notes").id}")
    dialogs: List<(Text, Text)> = [
      ("/releases", "Add a release"),
      ("/data", "Add a kind of data"),
      (copy release, "Edit details"),
      (copy release, "Edit Notes"),
      (release, "Review and approve"),
      (copy kind, "Edit details"),
      (kind, "Describe text"),
    ]
    for (address, button) in dialogs {
      tab = manager.open_tab(address)
      tab.click(button)
      expect tab.count(css("dialog form")) == 1
      expect tab.texts(css("dialog a:not([target=_blank])")) == []
    }
  })
}

test "a release can't name another kind's format" {
  play(() => {
    ann = invited("ann")
    add_drafts(ann)
    wrong = each(Declaration { writes: :format("ini") }, Declaration { reads: ["text", "ini"] })
    expect ann.send(declaring(ann, "3.0", "Notes", wrong)) fails e
      and e.message.starts_with("ini isn't a format of Notes.")
  })
}

test "a format or a kind that a release names can't be removed" {
  play(() => {
    ann = invited("ann")
    add_drafts(ann)
    expect ann.send(removing_format(ann, "Tags", "nested")) fails e
      and e.message == "Release 2.0 names nested, so it has to stay listed."
    expect ann.send(removing_kind(ann, "Tags")) fails e
      and e.message == "Release 1.0 has a declaration for this data, so it has to stay listed."
  })
}

test "a kind can be removed after an untouched save of a copied entry that's only silence"
    with test_tabs {
  play(() => {
    ann = invited("ann")
    kind_id = ann.send(Server.kinds.add("Trash", "", "3.0"))
    original = ann.send(Server.releases.add("3.0", "", none))
    _ = ann.send(declaring(ann, "3.0", "Trash", Declaration { writes: :nothing }))
    tab = ann.open_tab("/releases/{ann.send(Server.releases.add("2.9", "", original))}")
    _ = ann.send(declaring(ann, "3.0", "Trash", Declaration {}))

    tab.click("Edit Trash")
    tab.click("Save")
    tab.visit("/data/{kind_id}")
    tab.click("Remove this kind")
    tab.click("Remove")
    expect tab.is_visible("No kinds of data yet")
  })
}

// Returns the id of Trash, which is first kept by 3.0. The draft 2.9 has an entry that says that it
// writes none, which was made while it was numbered 3.0.
fn with_stored_silence(ann: TestClient) -> Text {
  kind_id = ann.send(Server.kinds.add("Trash", "", "3.0"))
  _ = ann.send(Server.releases.add("3.0", "", none))
  _ = ann.send(declaring(ann, "3.0", "Trash", Declaration { writes: :nothing }))
  edit_details(ann, "3.0", version: "2.9")
  kind_id
}

test "an untouched save doesn't change what a draft says once it's renumbered" {
  play(() => {
    (ann, bo) = (invited("ann"), invited("bo"))
    kind_id = with_stored_silence(ann)
    earlier = (register_of(ann), newest_lines(ann))
    _ = bo.send(declaring(bo, "2.9", "Trash", Declaration { writes: :nothing }))
    expect (register_of(ann), newest_lines(ann)) == earlier
    edit_details(ann, "2.9", version: "3.0")
    expect release_of(ann, "3.0").declarations.get(kind_id)?.writes == :nothing
  })
}

test "an entry that says no more than silence goes with its kind, and that's nobody's work"
    with test_tabs {
  play(() => {
    (ann, manager) = (invited("ann"), signed_in("manager"))
    tab = manager.open_tab("/data/{with_stored_silence(ann)}")
    for step in ["Remove this kind", "Remove"] { tab.click(step) }
    expect release_of(ann, "2.9").declarations.is_empty()
    expect newest_lines(ann)[..2]
      == ["Release manager removed Trash from the kinds of data", "ann renumbered 3.0 as 2.9"]
    expect manager.send(Server.overview.get()).own.draft_ids.is_empty()
  })
}

test "a copy keeps an entry that says nothing, where a copy of silence becomes a blank" {
  play(() => {
    (manager, ann) = (sample.shipped_up_to_2_0(), invited("ann"))
    for declaration in [writing("svg", ["svg"]), Declaration { writes: :nothing }] {
      accept(manager, manager.send(proposing(manager, "1.2", "Sketches", declaration)))
    }

    add_copy(ann, "2.0.1", of: "1.2")
    add_copy(ann, "2.0.2", of: "1.1")
    expect says(ann, "2.0.1", "Sketches") == "write nothing and read nothing"
    expect says(ann, "2.0.2", "Sketches") == "write (blank) and read (blank)"
    expect way_back_of(ann, "2.0.1") == "2.0" and way_back_of(ann, "2.0.2") is none
  })
}

test "a copied entry that silence would say ends the warning of silence, but stops no removal"
    with test_tabs {
  play(() => {
    (_, ann) = (sample.shipped_up_to_2_0(), invited("ann"))
    add_kind(ann, "Trash", "", "3.0", [])
    _ = ann.send(declaring(ann, "3.0", "Trash", Declaration { writes: :nothing }))
    add_copy(ann, "2.9", of: "3.0")
    expect open_release(ann, "2.1").has_text(css(".cautions"), "2.1 is silent on Trash")
    expect not open_release(ann, "2.9").has_text(css(".cautions"), "is silent on Trash")
    expect ann.send(removing_kind(ann, "Trash")) fails e
      and e.message == "Release 3.0 has a declaration for this data, so it has to stay listed."

    _ = ann.send(declaring(ann, "3.0", "Trash", Declaration {}))
    last_line = copy newest_lines(ann)[0]
    ann.send(removing_kind(ann, "Trash"))
    expect newest_lines(ann)[..2] == ["ann removed Trash from the kinds of data", last_line]
  })
}

test "a viewer sees a release, but isn't offered a way to change it" with test_tabs {
  play(() => {
    add_drafts(invited("ann"))
    vic = invited("vic", :viewer)
    tab = open_release(vic, "2.1")
    expect shown(tab, "Tags") == "nested: flat nested"
    expect not ["Edit Tags", "Edit details", "Delete draft"].any(button => tab.is_visible(button))
    expect vic.send(declaring(vic, "2.1", "Tags", Declaration {})) fails e and e.kind is :forbidden
  })
}
