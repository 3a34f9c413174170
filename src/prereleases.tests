// A final release's way back is always a final release.
import test_tabs { css }
import server/scenarios { TestClient }
import ./main { play }
import ./sample {
  add_copy, approve, approving, declare, open_release, release_of, shipped_up_to_2_0,
}
import ./team { invited }

with scenarios

test "a beta is a way back from the next beta, but not from its release" with test_tabs {
  play(() => {
    (manager, ann, dee) = (shipped_up_to_2_0(), invited("ann"), invited("dee", :deputy))
    approve(manager, "2.1")
    add_copy(ann, "4.0-beta", of: "2.1")
    declare(ann, "4.0-beta", "Sketches", "strokes", ["svg", "strokes"])
    approve(manager, "4.0-beta")
    add_copy(ann, "4.0", of: "4.0-beta")
    add_copy(ann, "4.0-beta.2", of: "4.0-beta")

    expect dee.send(approving(dee, "4.0")) fails e
      and e.message == "4.0 has no way back, so only a manager can approve it."
    tab = open_release(dee, "4.0")
    expect tab.is_visible("There's no way back")
      and tab.is_visible("Going back to 2.1: Can't read Sketches.")
    tab.visit("/?from=4.0&to=4.0-beta")
    expect tab.is_visible("This rollback is safe.")
    expect tab.is_visible("4.0-beta is a prerelease, so it doesn't count as a way back from 4.0.")

    approve(dee, "4.0-beta.2")
    expect release_of(dee, "4.0-beta.2").approval?.way_back == "4.0-beta"
  })
}

test "a way back that passes over a beta skips nothing" with test_tabs {
  play(() => {
    (manager, ann, dee) = (shipped_up_to_2_0(), invited("ann"), invited("dee", :deputy))
    approve(manager, "2.1")
    add_copy(ann, "2.2-beta", of: "2.1")
    add_copy(ann, "2.2", of: "2.1")
    approve(dee, "2.2-beta")
    tab = open_release(dee, "2.2")
    expect tab.is_visible("There's a way back, to 2.1") and tab.texts(css(".cautions li")) == []
  })
}

test "a first final release doesn't deny that its beta was approved" with test_tabs {
  play(() => {
    manager = shipped_up_to_2_0()
    add_copy(manager, "0.9-beta", of: "1.0")
    add_copy(manager, "0.9", of: "1.0")
    expect open_release(manager, "0.9-beta").is_visible("No older release has been approved.")
    approve(manager, "0.9-beta")
    expect open_release(manager, "0.9").is_visible("No older final release has been approved.")
  })
}
