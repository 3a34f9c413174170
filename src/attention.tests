// Releases that have lost their way back, and how the grid's page leads to them and to open
// corrections.
import test_tabs { css }
import server/scenarios { TestClient, becomes_true, wait }
import ./main { play }
import ./releases
import ./sample {
  approve, list_attachments, open_release, propose, reinstate, release_of, shipped_up_to_2_0,
  withdraw,
}
import ./team { invited, signed_in }

with scenarios

fn flagged(member: TestClient) -> List<Text> {
  versions: List<Text> = ["1.0", "1.1", "1.2", "2.0", "2.1"]
  versions.filter(version => open_release(member, version).count(css(".flag")) > 0)
}

test "a release is flagged for as long as the way back that it had is withdrawn" with test_tabs {
  play(() => {
    (manager, dee) = (shipped_up_to_2_0(), invited("dee", :deputy))
    approve(dee, "2.1")
    withdraw(manager, "2.0")
    tab = dee.open_tab("/")
    expect tab.is_visible("2.1 to 2.0: Safe")
    tab.click("1 release has lost its way back")
    expect tab.texts(css(".lost td")) == ["2.1", "2.0 was withdrawn."]
    tab.click("2.1")
    expect tab.texts(css(".flag"))
      == ["2.1 has lost the way back that it was approved with. 2.0 was withdrawn."]
    expect tab.texts(css(".standing hgroup p")) == [
      "Going back to 1.2: Can't read Tags, Sketches.",
      "2.0 was withdrawn, so it's passed over.",
    ]
    expect tab.is_visible("dee approved it with a way back to 2.0.")

    reinstate(manager, "2.0")
    expect becomes_true(15s, () => tab.count(css(".flag")) == 0)
    tab.click("Grid")
    expect tab.count(css(".attention")) == 0
  })
}

test "a release that still has some way back isn't flagged, and a withdrawn one can be"
    with test_tabs {
  play(() => {
    manager = shipped_up_to_2_0()
    sample.add_copy(manager, "1.0.1", of: "1.0")
    approve(manager, "1.0.1")
    withdraw(manager, "1.0")
    withdraw(manager, "1.0.1")
    expect manager.open_tab("/attention").texts(css(".lost .version")) == ["1.1", "1.0.1"]
    reinstate(manager, "1.0.1")
    expect manager.open_tab("/attention").texts(css(".lost .version")) == ["1.0.1"]
  })
}

test "one correction mends what an overlooked kind took away, and leaves drafts blank"
    with test_tabs {
  set_time_limit(2m)
  play(() => {
    (manager, ann) = (shipped_up_to_2_0(), invited("ann"))
    list_attachments(ann)
    expect flagged(ann) == ["1.1", "1.2"]
    _ = ann.send(Server.releases.add("1.1.1", "", none))
    _ = propose(ann, "1.0 to 2.0", "Attachments", "files", ["files"])

    tab = manager.open_tab("/")
    expect tab.texts(css(".attention a"))
      == ["2 releases have lost their way back", "1 open correction"]
    tab.click("1 open correction")
    expect tab.texts(css(".lost td")) == [
      "1.2",
      "1.1 is no longer safe: Blank for Attachments.",
      "1.1",
      "1.0 is no longer safe: Blank for Attachments.",
    ]
    tab.click("Review and accept")
    expect tab.texts(css(".changes tbody tr"))
      == ["1.2 No way back Back to 1.1", "1.1 No way back Back to 1.0"]
    expect tab.texts(css(".covered tbody tr"))
      == ["2.0", "1.2", "1.1", "1.0"].map(version => "{version} Blank Blank")
    tab.click("Accept it")
    expect tab.is_visible("The correction is accepted, and counts from now on.")
      and tab.count(css("dialog")) == 0
    expect tab.is_visible("No correction is open.")
      and tab.is_visible("No release has lost its way back.")

    expect flagged(ann) == []
    expect release_of(ann, "1.1.1").declarations.is_empty()
  })
}

test "the grid's page leads to an open correction even before there's a grid" with test_tabs {
  play(() => {
    manager = signed_in("manager")
    list_attachments(manager)
    sample.add_release(manager, "1.0")
    approve(manager, "1.0")
    _ = propose(manager, "1.0", "Attachments", "files", ["files"])
    tab = manager.open_tab("/")
    tab.click("1 open correction")
    expect tab.texts(css(".correction h3")) == ["Attachments in 1.0"]
  })
}
