import test_tabs { css }
import server/scenarios { wait }
import ./kinds
import ./main { play }
import ./sample { kind_of, shipped_up_to_2_0 }
import ./team { invited }

with scenarios

test "a developer lists, describes and removes formats, but can't list one twice" with test_tabs {
  play(() => {
    ann = invited("ann")
    tab = ann.open_tab("/data/{ann.send(Server.kinds.add("Notes", "", none))}")
    expect tab.is_visible("No formats yet.")
    for name in ["text", "markdown ", "blocks", "Markdown"] {
      tab.type("New format", name)
      tab.click("Add format")
    }

    expect tab.is_visible("markdown is already listed.")
    tab.click("Describe blocks")
    tab.type("Description", "A tree of blocks")
    tab.click("Save")
    expect tab.has_text(css("tr", showing: "A tree of"), "blocks")

    tab.click("Remove markdown")
    tab.click("Remove")
    tab.click("Data")
    expect tab.texts(css(".kind code")) == ["text", "blocks"]
  })
}

test "removing a format is stopped once if someone has just described it" with test_tabs {
  play(() => {
    (manager, ann) = (shipped_up_to_2_0(), invited("ann"))
    id = kind_of(ann, "Sketches").id
    tab = manager.open_tab("/data/{id}")
    tab.click("Remove strokes")
    _ = ann.send(Server.formats.describe(id, "strokes", Edit.of("", "Keep this for 3.1.")))
    wait(15s)
    tab.click("Remove")
    expect kind_of(ann, "Sketches").format_names() == ["svg", "strokes"]

    tab.click("Remove strokes")
    tab.click("Remove")
    expect kind_of(ann, "Sketches").format_names() == ["svg"]
  })
}

test "each format shows which releases write and read it, and then can't be removed"
    with test_tabs {
  play(() => {
    manager = shipped_up_to_2_0()
    tab = manager.open_tab("/data/{kind_of(manager, "Notes").id}")
    expect tab.texts(css("td")).chunks(5).map(row => "{row[0]}|{row[2]}|{row[3]}")
      == ["text|1.0 – 1.1|1.0 – 2.0", "markdown|1.2 – 2.1|1.1 – 3.0", "blocks|3.0|2.1 – 3.0"]
    expect not tab.is_visible("Remove text") and not tab.is_visible("Remove this kind")
  })
}

test "a viewer isn't offered a way to change formats, and is refused if they try" with test_tabs {
  play(() => {
    id = kind_of(shipped_up_to_2_0(), "Sketches").id
    vic = invited("vic", :viewer)
    expect vic.open_tab("/data/{id}").count(css("main button")) == 0
    expect vic.send(Server.formats.add(id, "png", "")) fails e and e.kind is :forbidden
    expect vic.send(Server.formats.remove(id, Seen.of(Format { name: "strokes" }))) fails e
      and e.kind is :forbidden
  })
}
