// Drafts that are behind a correction: the warning, and using the correction.
import test_tabs { css }
import server/scenarios { TestClient }
import ../share/behind { lags_of }
import ./account { joined }
import ./corrections { list_attachments }
import ./main { play }
import ./people { invited }
import ./sample {
  accept, add_copy, approve, declare, open_release, propose, register_of, shipped_up_to_2_0,
  withdraw,
}

with scenarios

const tags_warning = "It's behind on Tags: 2.0 has been corrected to write flat and read flat."

fn propose_tags(member: TestClient) -> Text { propose(member, "2.0", "Tags", "flat", ["flat"]) }

// Returns the manager and Ann. She copied 2.0 as 2.0.1, which is now behind on Tags.
fn with_hotfix_behind() -> (TestClient, TestClient) {
  (manager, ann) = (shipped_up_to_2_0(), joined("ann"))
  add_copy(ann, "2.0.1", of: "2.0")
  accept(manager, propose_tags(ann))
  (manager, ann)
}

// Each release that's behind, and on what, as in "2.0.1 Tags".
fn all_behind(member: TestClient) -> List<Text> {
  shown = register_of(member)
  shown.releases.flat_map(it => lags_of(shown, it).map((_, lag) => "{it.version} {lag.kind_name}"))
}

fn warnings(member: TestClient, version: Str) -> List<Text> {
  open_release(member, version).texts(css(".lag p"))
}

// ## Which drafts are behind

test "a copy is behind once its original's correction is accepted, and everyone is warned"
    with test_tabs {
  play(() => {
    (manager, ann, (vi, _)) = (shipped_up_to_2_0(), joined("ann"), invited("vi", :viewer))
    add_copy(ann, "2.0.1", of: "2.0")
    id = propose_tags(ann)
    expect all_behind(ann).is_empty()

    accept(manager, id)
    expect all_behind(ann) == ["2.0.1 Tags"]
    expect warnings(ann, "2.0.1") == [tags_warning] and warnings(vi, "2.0.1") == [tags_warning]
  })
}

test "the warning is in the approval dialog too, and stops no approval" with test_tabs {
  play(() => {
    _ = with_hotfix_behind()
    (dee, _) = invited("dee", :deputy)
    tab = open_release(dee, "2.0.1")
    tab.click("Review and approve")
    expect tab.texts(css("dialog .lag p")) == [tags_warning]
    tab.click("Approve and freeze")
    expect tab.is_visible("dee approved it with a way back to 2.0.")
    expect tab.count(css(".lag")) == 0 and all_behind(dee).is_empty()
  })
}

test "a draft is behind on a correction that's superseded, even if its release is withdrawn"
    with test_tabs {
  play(() => {
    (manager, ann) = (shipped_up_to_2_0(), joined("ann"))
    accept(manager, propose_tags(ann))
    add_copy(ann, "2.0.1", of: "2.0")
    expect all_behind(ann).is_empty()

    accept(manager, propose(ann, "2.0", "Tags", "flat", ["flat", "nested"]))
    expect all_behind(ann) == ["2.0.1 Tags"]
    withdraw(manager, "2.0")
    expect warnings(ann, "2.0.1")
      == ["It's behind on Tags: 2.0 has been corrected to write flat and read flat, nested."]
  })
}

test "a draft is compared only with the newest older release, even a prerelease" with test_tabs {
  play(() => {
    (manager, ann) = (shipped_up_to_2_0(), joined("ann"))
    add_copy(ann, "2.1-beta.1", of: "2.1")
    approve(manager, "2.1-beta.1")
    accept(manager, propose(ann, "2.1-beta.1", "Notes", "markdown", ["markdown"]))
    expect all_behind(ann) == ["2.1 Notes"]
    expect warnings(ann, "2.1") == [
      "It's behind on Notes: 2.1-beta.1 has been corrected to write markdown and read markdown.",
    ]

    accept(manager, propose(ann, "2.0", "Settings", "json", ["json"]))
    expect all_behind(ann) == ["2.1 Notes"]
  })
}

test "a blank is behind if the release before it was blank too" {
  play(() => {
    (manager, ann) = (shipped_up_to_2_0(), joined("ann"))
    list_attachments(ann)
    accept(manager, propose(ann, "1.0 to 2.0", "Attachments", "files", ["files"]))
    expect all_behind(ann) == ["3.0 Attachments", "2.1 Attachments"]
  })
}

test "a draft isn't behind for saying what never counted for the release before it" {
  play(() => {
    (manager, ann) = with_hotfix_behind()
    declare(ann, "2.0.1", "Tags", "nested", ["nested"])
    ids = List.filled_by(3, _ => propose(ann, "2.0", "Tags", "nested", ["nested"]))
    manager.send(Server.corrections.reject(ids[0], "No."))
    ann.send(Server.corrections.take_back(ids[1]))
    accept(manager, propose(ann, "1.2", "Tags", "nested", ["nested"]))
    expect all_behind(ann).is_empty()
  })
}
