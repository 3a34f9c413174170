// What someone is told if a release is approved while they have one of its forms open.
import test_tabs { css }
import server/scenarios { wait }
import ./account { joined }
import ./main { play }
import ./sample { approve, kind_of, open_release, release_of, shipped_up_to_2_0 }

with scenarios

test "a developer is told that their correction wasn't saved, until they dismiss that"
    with test_tabs {
  play(() => {
    (manager, ann) = (shipped_up_to_2_0(), joined("ann"))
    tab = open_release(ann, "2.1")
    tab.click("Edit Notes")
    tab.click("Reads text")
    approve(manager, "2.1")
    wait(15s)
    message = "2.1 was approved, so your change to Notes wasn't saved."
    expect tab.is_visible(message) and tab.count(css("dialog")) == 0
    wait(1m)
    expect tab.is_visible(message)
    tab.click("Dismiss")
    wait(5s)
    expect not tab.is_visible(message)
    expect release_of(ann, "2.1").declaration(kind_of(ann, "Notes")).reads == ["markdown", "blocks"]
  })
}
