import test_tabs { css }
import server/scenarios
import ./account { joined }
import ./kinds
import ./main { play }

with scenarios

test "a developer lists, describes and removes formats, but can't list one twice" with test_tabs {
  play(() => {
    ann = joined("ann")
    tab = ann.open_tab("/data/{ann.send(Server.kinds.add("Notes", "", none))}")
    expect tab.is_visible("No formats yet.")
    for name in ["text", "markdown ", "blocks", "Markdown"] {
      tab.type("New format", name)
      tab.click("Add format")
    }

    expect tab.is_visible("markdown is already listed.")
    tab.click("Describe blocks")
    tab.type("Description", "A tree of blocks")
    tab.click("Save")
    expect tab.has_text(css("tr", showing: "A tree of"), "blocks")

    tab.click("Remove markdown")
    tab.click("Remove")
    tab.click("Data")
    expect tab.texts(css(".kind code")) == ["text", "blocks"]
  })
}
