// The example in README.md, step by step. If this has to change, so does that.
import test_tabs { BrowserTab, css, open_tab }
import server/scenarios
import ./main { play }
import ./team { sign_in_by_form }

fn add_release(tab: BrowserTab, version: Str) {
  for step in ["Releases", "Add a release"] { tab.click(step) }
  tab.type("Version", version)
  tab.click("Add")
}

fn edit_notes(tab: BrowserTab, writes: Str, ticked: [Str]) {
  tab.click("Edit Notes")
  tab.type("It writes", writes)
  for format in ticked { tab.click("Reads {format}") }
  tab.click("Save")
}

test "a newcomer gets from an empty register to an approved release with a way back"
    with scenarios, test_tabs {
  play(() => {
    tab = open_tab("/")
    sign_in_by_form(tab, "manager", "a-password")

    for step in ["Data", "Add a kind of data"] { tab.click(step) }
    tab.type("Name", "Notes")
    tab.click("Add")
    for format in ["text", "markdown"] {
      tab.type("New format", format)
      tab.click("Add format")
    }

    add_release(tab, "1.0")
    edit_notes(tab, "text", ["text"])
    tab.click("Review and approve")
    tab.type("Why should it ship anyway?", "It's the first.")
    tab.click("Approve and freeze")

    add_release(tab, "1.1")
    edit_notes(tab, "markdown", ["text", "markdown"])
    tab.click("Grid")
    expect tab.is_visible("1.1 to 1.0: Can't read Notes") and tab.is_visible("1.0 to 1.1: Safe")
    expect tab.is_visible("1.1 writes markdown, which 1.0 can't read.")

    for step in ["Releases", "1.1"] { tab.click(step) }
    edit_notes(tab, "text", [])
    expect tab.texts(css(".standing h2")) == ["There's a way back, to 1.0"]
    for step in ["Review and approve", "Approve and freeze"] { tab.click(step) }
    expect tab.is_visible("Release manager approved it with a way back to 1.0.")
  })
}
