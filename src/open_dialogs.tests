// A press in a dialog is refused once for whatever has changed since that was opened.
import test_tabs { BrowserTab, css }
import server/scenarios { TestClient, wait }
import ./account { joined }
import ./corrections
import ./main { play }
import ./people { invited }
import ./sample { accept, declare, open_release, propose, release_of, shipped_up_to_2_0 }

with scenarios, test_tabs

fn open_dialog(member: TestClient, version: Str) -> BrowserTab {
  tab = open_release(member, version)
  tab.click("Review and approve")
  tab
}

fn says_to_look_again(tab: BrowserTab) -> Bool { tab.has_text(css("dialog"), "Look again") }

test "a deputy is told of an edit that came with their button, while their window was hidden" {
  play(() => {
    (manager, ann, bo) = (shipped_up_to_2_0(), joined("ann"), joined("bo"))
    (tab, is_edited) = (open_dialog(invited("dee", :deputy).0, "2.1"), each(true, false))
    id = propose(ann, "2.0", "Tags", "flat", ["flat"])
    wait(15s)
    expect tab.texts(css("dialog button")) == ["Close"]

    tab.hide()
    if is_edited { declare(bo, "2.1", "Tags", "flat", ["flat", "nested"]) }
    manager.send(Server.corrections.reject(id, "No."))
    tab.show()
    wait(15s)
    tab.click("Approve and freeze")
    if is_edited {
      expect not release_of(ann, "2.1").is_approved() and says_to_look_again(tab)
    } else {
      expect release_of(ann, "2.1").approval?.way_back == "2.0"
    }
  })
}

test "a deputy is told of an acceptance that brought their button back" {
  play(() => {
    manager = shipped_up_to_2_0()
    tab = open_dialog(invited("dee", :deputy).0, "2.1")
    id = propose(manager, "2.0", "Notes", "text", ["text", "markdown"])
    wait(15s)
    expect tab.texts(css("dialog button")) == ["Close"]

    accept(manager, id)
    wait(15s)
    tab.click("Approve and freeze")
    expect not release_of(manager, "2.1").is_approved() and says_to_look_again(tab)
    expect tab.texts(css("dialog .cautions li"))
      == ["Upgrading from 2.0 is unsafe: Can't read Notes."]
    tab.click("Approve and freeze")
    expect release_of(manager, "2.1").approval?.way_back == "2.0"
  })
}
