import test_tabs { css }
import server/scenarios
import ./account { joined }
import ./main { play }
import ./people { invited }

with scenarios

test "a developer lists kinds of data, but not the same one twice" with test_tabs {
  play(() => {
    tab = joined("ann").open_tab("/data")
    expect tab.is_visible("No kinds of data yet")
    for name in ["Tags", " Notes ", "NOTES"] {
      tab.click("Data")
      tab.click("Add a kind of data")
      tab.type("Name", name)
      tab.click("Add")
    }

    expect tab.is_visible("Notes is already listed.")
    tab.click("Cancel")
    expect tab.texts(css(".kind h2")) == ["Tags", "Notes"]
  })
}

test "a kind can't be renamed to another's name, but can change its own name's case" {
  play(() => {
    ann = joined("ann")
    _ = ann.send(Server.kinds.add("Études", "", none))
    id = ann.send(Server.kinds.add("Tags", "", none))
    seen = Details { name: "Tags", description: "" }
    expect ann.send(Server.kinds.update(id, Edit.of(seen, Details {
      ..seen,
      name: " études",
    }))) fails e and e.message == "Études is already listed."

    expect ann.send(Server.kinds.update(id, Edit.of(seen, Details { ..seen, name: "TAGS" }))).name
      == "TAGS"
  })
}

test "a viewer isn't offered a way to list a kind, and is refused if they try" with test_tabs {
  play(() => {
    (vic, _) = invited("vic", :viewer)
    expect not vic.open_tab("/data").is_visible("Add a kind of data")
    expect vic.send(Server.kinds.add("Notes", "", none)) fails e
      and e.message.starts_with("Viewers can't")
  })
}

test "a developer lists a new feature's data, corrects it, and removes it" with test_tabs {
  play(() => {
    tab = joined("ann").open_tab("/data")
    tab.click("Add a kind of data")
    tab.type("Name", "Skteches")
    tab.type("First kept by version", "3.0")
    tab.click("Add")
    tab.click("Edit details")
    tab.type("Name", "Sketches")
    tab.click("Save")
    expect tab.texts(css("h1")) == ["Sketches"] and tab.is_visible("Since 3.0")

    tab.click("Remove this kind")
    tab.click("Remove")
    expect tab.is_visible("No kinds of data yet")
  })
}

const leave_it_empty = "Leave this empty if approved releases already keep the data"
const filled_in_later = "They start with a blank, and a correction fills them in"

test "the form says to give data that was overlooked no first version" with test_tabs {
  play(() => {
    tab = joined("ann").open_tab("/data")
    tab.click("Add a kind of data")
    expect tab.has_text(css("dialog"), "{leave_it_empty}. {filled_in_later}.")
  })
}

test "a page that's behind can't overwrite or remove a kind that someone else has changed" {
  play(() => {
    (ann, bo) = (joined("ann"), joined("bo"))
    id = ann.send(Server.kinds.add("Notes", "", none))
    seen = Details { name: "Notes", description: "" }
    _ = ann.send(Server.kinds.update(id, Edit.of(seen, Details { ..seen, description: "Files" })))

    renaming = Server.kinds.update(id, Edit.of(seen, Details { ..seen, name: "Pages" }))
    removing = Server.kinds.remove(id, Seen.of(Contents { details: seen, formats: [] }))
    expect bo.send(renaming) fails e and e.code == "changed_elsewhere"
    expect bo.send(removing) fails e and e.code == "changed_elsewhere"
  })
}
