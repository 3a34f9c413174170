import test_tabs { css }
import server/scenarios { TestClient }
import ../share/register { Writes }
import ./formats
import ./main { play }
import ./sample { accept, kind_of, propose, release_of, shipped_up_to_2_0, way_back_of }
import ./team { invited }

with scenarios

test "a developer lists kinds of data, but not the same one twice" with test_tabs {
  play(() => {
    tab = invited("ann").open_tab("/data")
    expect tab.is_visible("No kinds of data yet")
    for name in ["Tags", " Notes ", "NOTES"] {
      tab.click("Data")
      tab.click("Add a kind of data")
      tab.type("Name", name)
      tab.click("Add")
    }

    expect tab.is_visible("Notes is already listed.")
    tab.click("Cancel")
    expect tab.texts(css(".kind h2")) == ["Tags", "Notes"]
  })
}

test "a kind can't be renamed to another's name, but can change its own name's case" {
  play(() => {
    ann = invited("ann")
    _ = ann.send(Server.kinds.add("Études", "", none))
    id = ann.send(Server.kinds.add("Tags", "", none))
    seen = KindDetails { name: "Tags", description: "" }
    expect ann.send(Server.kinds.update(id, Edit.of(seen, KindDetails {
      ..seen,
      name: " études",
    }))) fails e and e.message == "Études is already listed."

    expect ann.send(Server.kinds.update(id, Edit.of(seen, KindDetails {
      ..seen,
      name: "TAGS",
    }))).name == "TAGS"
  })
}

test "a viewer isn't offered a way to list a kind, and is refused if they try" with test_tabs {
  play(() => {
    vic = invited("vic", :viewer)
    expect not vic.open_tab("/data").is_visible("Add a kind of data")
    expect vic.send(Server.kinds.add("Notes", "", none)) fails e
      and e.message.starts_with("Viewers can't")
  })
}

test "a developer lists a new feature's data, corrects it, and removes it" with test_tabs {
  play(() => {
    tab = invited("ann").open_tab("/data")
    tab.click("Add a kind of data")
    tab.type("Name", "Skteches")
    tab.type("First kept by version", "3.0")
    tab.click("Add")
    tab.click("Edit details")
    tab.type("Name", "Sketches")
    tab.click("Save")
    expect tab.texts(css("h1")) == ["Sketches"] and tab.is_visible("Since 3.0")

    tab.click("Remove this kind")
    tab.click("Remove")
    expect tab.is_visible("No kinds of data yet")
  })
}

const leave_it_empty = "Leave this empty if approved releases already keep the data"
const filled_in_later = "They start with a blank, and a correction fills them in"

test "the form says to give data that was overlooked no first version" with test_tabs {
  play(() => {
    tab = invited("ann").open_tab("/data")
    tab.click("Add a kind of data")
    expect tab.has_text(css("dialog"), "{leave_it_empty}. {filled_in_later}.")
  })
}

// The choice is permanent, so a sentence that's added to the hint has to be tried here too.
test "each thing that the hint says about a first version is what happens" with test_tabs {
  play(() => {
    (manager, since) = (shipped_up_to_2_0(), each("", "2.1"))
    tab = manager.open_tab("/data")
    tab.click("Add a kind of data")
    hint = copy tab.texts(css("dialog .field small"))[0]
    tab.type("Name", "Attachments")
    tab.type("First kept by version", since)
    tab.click("Add")
    manager.send(Server.formats.add(kind_of(manager, "Attachments").id, "files", ""))

    for sentence in hint.split('.') {
      match sentence.trim() {
        "For a new feature's data" => {}
        "Older releases count as not keeping it" =>
          expect (attachments_in(manager, "2.0") is :nothing) == (since == "2.1")
        // With a first version, their moves would pass as safe with no check of this data.
        said if said == leave_it_empty =>
          expect (way_back_of(manager, "1.2") is none) == (since == "")
        said if said == filled_in_later => if since == "" {
          expect attachments_in(manager, "2.0") is :blank
          accept(manager, propose(manager, "1.0 to 2.0", "Attachments", "files", ["files"]))
          expect attachments_in(manager, "2.0") == :format("files")
        }
        "It can't be changed later" => {
          tab.click("Edit details")
          expect tab.texts(css("dialog label")) == ["Name", "Description"]
        }
        untried => expect untried == ""
      }
    }
  })
}

fn attachments_in(member: TestClient, version: Str) -> Writes {
  release_of(member, version).declaration(kind_of(member, "Attachments")).writes
}

test "a page that's behind can't overwrite or remove a kind that someone else has changed" {
  play(() => {
    (ann, bo) = (invited("ann"), invited("bo"))
    id = ann.send(Server.kinds.add("Notes", "", none))
    seen = KindDetails { name: "Notes", description: "" }
    _ = ann.send(Server.kinds.update(id, Edit.of(seen, KindDetails {
      ..seen,
      description: "Files",
    })))

    renaming = Server.kinds.update(id, Edit.of(seen, KindDetails { ..seen, name: "Pages" }))
    removing = Server.kinds.remove(id, Seen.of(KindContents { details: seen, formats: [] }))
    expect bo.send(renaming) fails e and e.code == "changed_elsewhere"
    expect bo.send(removing) fails e and e.code == "changed_elsewhere"
  })
}
