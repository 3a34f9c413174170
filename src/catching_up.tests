// Drafts that are behind a correction: the warning, and using the correction.
import calls { Seen }
import sim
import tasks
import test_tabs { BrowserTab, css }
import server/scenarios { TestClient, becomes_true, wait }
import ../share/behind { Lag, lags_of }
import ../share/register { Declaration }
import ../share/review { Review }
import ./approvals
import ./corrections
import ./declarations
import ./main { play }
import ./sample {
  accept, add_copy, approve, approving, declare, declaring, kind_of, list_attachments, newest_lines,
  open_approval_dialog, open_release, propose, propose_tags, proposing, register_of, reinstate,
  release_of, says, shipped_up_to_2_0, using_correction, way_back_of, with_hotfixes_behind,
  withdraw,
}
import ./team { invited }

with scenarios

const tags_warning = "It's behind on Tags: 2.0 has been corrected to write flat and read flat."

// Each release that's behind, and on what, as in "2.0.1 Tags".
fn all_behind(member: TestClient) -> List<Text> {
  shown = register_of(member)
  shown.releases.flat_map(it => lags_of(shown, it).map(lag => "{it.version} {lag.kind_name}"))
}

fn warnings(member: TestClient, version: Str) -> List<Text> {
  open_release(member, version).texts(css(".lag p"))
}

// ## Which drafts are behind

test "a copy is behind once its original's correction is accepted, and everyone is warned"
    with test_tabs {
  play(() => {
    (manager, ann, vi) = (shipped_up_to_2_0(), invited("ann"), invited("vi", :viewer))
    add_copy(ann, "2.0.1", of: "2.0")
    id = propose_tags(ann)
    expect all_behind(ann).is_empty()

    accept(manager, id)
    expect all_behind(ann) == ["2.0.1 Tags"]
    expect warnings(ann, "2.0.1") == [tags_warning] and warnings(vi, "2.0.1") == [tags_warning]
  })
}

test "the warning is in the approval dialog too, and stops no approval" with test_tabs {
  play(() => {
    _ = with_hotfixes_behind()
    dee = invited("dee", :deputy)
    tab = open_approval_dialog(dee, "2.0.1")
    expect tab.texts(css("dialog .lag p")) == [tags_warning]
    tab.click("Approve and freeze")
    expect tab.is_visible("dee approved it with a way back to 2.0.")
    expect tab.count(css(".lag")) == 0 and all_behind(dee).is_empty()
  })
}

test "a draft is behind on a correction that's superseded, even if its release is withdrawn"
    with test_tabs {
  play(() => {
    (manager, ann) = (shipped_up_to_2_0(), invited("ann"))
    accept(manager, propose_tags(ann))
    add_copy(ann, "2.0.1", of: "2.0")
    expect all_behind(ann).is_empty()

    accept(manager, propose(ann, "2.0", "Tags", "flat", ["flat", "nested"]))
    expect all_behind(ann) == ["2.0.1 Tags"]
    withdraw(manager, "2.0")
    expect warnings(ann, "2.0.1")
      == ["It's behind on Tags: 2.0 has been corrected to write flat and read flat, nested."]
  })
}

test "a draft that says what the newest older release does isn't behind, even if that's a prerelease"
    with test_tabs {
  play(() => {
    (manager, ann) = (shipped_up_to_2_0(), invited("ann"))
    add_copy(ann, "2.1-beta.1", of: "2.1")
    approve(manager, "2.1-beta.1")
    accept(manager, propose(ann, "2.1-beta.1", "Notes", "markdown", ["markdown"]))
    expect all_behind(ann) == ["2.1 Notes"]
    expect warnings(ann, "2.1") == [
      "It's behind on Notes: 2.1-beta.1 has been corrected to write markdown and read markdown.",
    ]

    accept(manager, propose(ann, "2.0", "Settings", "json", ["json"]))
    expect all_behind(ann) == ["2.1 Notes"]
  })
}

test "a draft stays behind when a release that took the correction is approved in between"
    with test_tabs {
  play(() => {
    ((manager, ann), dee) =
      (with_hotfixes_behind(versions: ["2.0.1", "2.0.2"]), invited("dee", :deputy))
    ann.send(using_correction(ann, "2.0.1", "Tags"))
    approve(dee, "2.0.1")
    expect warnings(ann, "2.0.2") == [tags_warning]
    withdraw(manager, "2.0.1")
    expect warnings(ann, "2.0.2") == [tags_warning]
    reinstate(manager, "2.0.1")

    tab = open_approval_dialog(manager, "2.0.2")
    expect tab.texts(css("dialog .lag p")) == [tags_warning]
    tab.click(box("Tags"))
    tab.click("Approve and freeze")
    expect release_of(ann, "2.0.2").approval?.way_back == "2.0.1"
    expect way_back_of(ann, "2.1") is none and all_behind(ann).is_empty()
  })
}

test "the search ends at a release that says something different, or the same as the draft" {
  play(() => {
    (manager, ann) = with_hotfixes_behind(versions: ["2.0.1", "2.0.2"])
    if each(false, true) { declare(ann, "2.0.1", "Tags", "nested", ["flat", "nested"]) }
    approve(manager, "2.0.1")
    expect all_behind(ann).is_empty()
  })
}

test "the warning names the newest release that once said what the draft does" with test_tabs {
  play(() => {
    (manager, ann) = with_hotfixes_behind(versions: ["2.0.1", "2.0.2"])
    approve(manager, "2.0.1")
    add_copy(ann, "2.0.2-beta", of: "2.0")
    approve(manager, "2.0.2-beta")
    expect all_behind(ann).is_empty()

    accept(manager, propose(ann, "2.0.1", "Tags", "flat", ["flat"]))
    expect warnings(ann, "2.0.2") == [tags_warning.replace("2.0", "2.0.1")]
  })
}

test "a blank is behind if the release before it was blank too" {
  play(() => {
    (manager, ann) = (shipped_up_to_2_0(), invited("ann"))
    list_attachments(ann)
    accept(manager, propose(ann, "1.0 to 2.0", "Attachments", "files", ["files"]))
    expect all_behind(ann) == ["3.0 Attachments", "2.1 Attachments"]
  })
}

test "a draft isn't behind for saying what never counted for the release before it" {
  play(() => {
    (manager, ann) = with_hotfixes_behind()
    declare(ann, "2.0.1", "Tags", "nested", ["nested"])
    ids = List.filled_by(3, _ => propose(ann, "2.0", "Tags", "nested", ["nested"]))
    manager.send(Server.corrections.reject(ids[0], "No."))
    ann.send(Server.corrections.take_back(ids[1]))
    accept(manager, propose(ann, "1.2", "Tags", "nested", ["nested"]))
    expect all_behind(ann).is_empty()
  })
}

// ## The button on a draft's page

const use_tags = "Use the correction for Tags"

test "a developer uses the correction, and a deputy then approves the draft" with test_tabs {
  play(() => {
    ((_, ann), dee) = (with_hotfixes_behind(), invited("dee", :deputy))
    tab = open_release(ann, "2.0.1")
    expect tab.texts(css(".lag button")) == ["Use the correction"]
    tab.set_network(each(:ok, :lost_reply(1)))
    tab.click(use_tags)
    wait(45s)
    expect tab.count(css(".lag")) == 0 and not tab.screen().contains("changed since")
    expect tab.texts(css(".declarations td"))[4..7] == ["Tags", "flat", "flat"]
    expect tab.texts(css(".history p")) == [
      "ann set Tags in 2.0.1 to write flat and read flat",
      "ann added release 2.0.1, as a copy of 2.0",
    ]

    approve(dee, "2.0.1")
    expect release_of(ann, "2.0.1").approval?.way_back == "2.0"
    expect way_back_of(ann, "2.1") is none
  })
}

test "a viewer can't use a correction, and a deputy who does can't approve that draft"
    with test_tabs {
  play(() => {
    _ = with_hotfixes_behind()
    (vi, dee) = (invited("vi", :viewer), invited("dee", :deputy))
    expect not open_release(vi, "2.0.1").is_visible(use_tags)
    expect vi.send(using_correction(vi, "2.0.1", "Tags")) fails e and e.kind is :forbidden

    dee.send(using_correction(dee, "2.0.1", "Tags"))
    expect dee.send(approving(dee, "2.0.1")) fails e
      and e.message == "You added or changed 2.0.1, so someone else has to approve it."
  })
}

test "a correction fills in a blank, in just the draft that it's used on" with test_tabs {
  play(() => {
    (manager, ann) = (shipped_up_to_2_0(), invited("ann"))
    list_attachments(ann)
    accept(manager, propose(ann, "1.0 to 2.0", "Attachments", "files", ["files"]))
    tab = open_release(ann, "2.1")
    tab.click("Use the correction for Attachments")
    expect tab.is_visible("There's a way back, to 2.0")
    expect says(ann, "3.0", "Attachments") == "write (blank) and read (blank)"
    expect all_behind(ann) == ["3.0 Attachments"]
  })
}

test "a correction to a blank leaves the draft silent on that kind" {
  play(() => {
    (manager, ann) = (shipped_up_to_2_0(), invited("ann"))
    accept(manager, ann.send(proposing(ann, "2.0", "Sketches", Declaration {})))
    ann.send(using_correction(ann, "2.1", "Sketches"))
    expect not release_of(ann, "2.1").declarations.has(kind_of(ann, "Sketches").id)
    expect all_behind(ann) == ["3.0 Sketches"]
  })
}

test "using a correction is refused if it would overwrite a newer edit of that kind"
    with test_tabs {
  play(() => {
    ((_, ann), bo) = (with_hotfixes_behind(), invited("bo"))
    tab = open_release(ann, "2.0.1")
    tab.set_network(:late_request(5s))
    tab.click(use_tags)
    declare(bo, "2.0.1", "Tags", "nested", ["flat", "nested"])
    wait(30s)
    expect tab.screen().contains("Tags has changed since you saw that warning.")
    expect says(ann, "2.0.1", "Tags") == "write nested and read flat, nested"
    expect all_behind(ann).is_empty() and newest_lines(ann)[0].starts_with("bo set Tags")
  })
}

test "it's refused even if the newer edit is behind too, and an open page is stopped once"
    with test_tabs {
  play(() => {
    ((manager, ann), bo) = (with_hotfixes_behind(), invited("bo"))
    accept(manager, propose(ann, "2.0", "Tags", "nested", ["nested"]))
    (loaded, tab) = (using_correction(ann, "2.0.1", "Tags"), open_release(ann, "2.0.1"))
    declare(bo, "2.0.1", "Tags", "flat", ["flat"])
    expect ann.send(loaded) fails e and e.code == "changed_elsewhere"

    wait(15s)
    tab.click(use_tags)
    expect says(ann, "2.0.1", "Tags") == "write flat and read flat"
    tab.click(use_tags)
    expect says(ann, "2.0.1", "Tags") == "write nested and read nested"
  })
}

test "an edit of another kind doesn't stop it, and stays" {
  play(() => {
    ((_, ann), bo) = (with_hotfixes_behind(), invited("bo"))
    loaded = using_correction(ann, "2.0.1", "Tags")
    declare(bo, "2.0.1", "Notes", "text", ["text"])
    ann.send(loaded)
    expect says(ann, "2.0.1", "Tags") == "write flat and read flat"
    expect says(ann, "2.0.1", "Notes") == "write text and read text"
  })
}

test "nothing is saved if another correction now counts, or the draft has been approved" {
  play(() => {
    (manager, ann) = with_hotfixes_behind()
    loaded = using_correction(ann, "2.0.1", "Tags")
    if each(true, false) {
      accept(manager, propose(ann, "2.0", "Tags", "nested", ["nested"]))
    } else {
      approve(manager, "2.0.1")
    }

    earlier = (register_of(ann), newest_lines(ann))
    expect ann.send(loaded) fails e and e.kind is :invalid
    expect (register_of(ann), newest_lines(ann)) == earlier
  })
}

test "a caller can't make up a correction" {
  play(() => {
    (_, ann) = with_hotfixes_behind()
    draft = release_of(ann, "2.0.1")
    lag = lags_of(register_of(ann), draft)[0]
    forged = each(
      Lag { ..lag, counts: Declaration { writes: :nothing } },
      Lag { ..lag, is_silence: true },
      Lag { ..lag, kind_id: kind_of(ann, "Notes").id },
    )
    expect ann.send(Server.declarations.use_correction(draft.id, Seen.of(forged))) fails e
      and e.code == "changed_elsewhere"
  })
}

// ## Using corrections with an approval

test "the ticked corrections are saved as edits, ahead of the approval" {
  play(() => {
    (manager, ann) = with_hotfixes_behind()
    accept(manager, propose(ann, "2.0", "Notes", "markdown", ["markdown"]))
    manager.send(approving(manager, "2.0.1", ticked: ["Notes", "Tags"]))
    expect newest_lines(ann)[..3] == [
      "Release manager approved 2.0.1 with a way back to 2.0",
      "Release manager set Tags in 2.0.1 to write flat and read flat",
      "Release manager set Notes in 2.0.1 to write markdown and read markdown",
    ]
    expect says(ann, "2.0.1", "Tags") == "write flat and read flat"
    expect says(ann, "2.0.1", "Notes") == "write markdown and read markdown"
  })
}

test "if the approval is refused, no ticked correction is saved" {
  play(() => {
    (manager, ann) = with_hotfixes_behind()
    var (approver, loaded) = (copy manager, approving(manager, "2.0.1", ticked: ["Tags"]))
    message: Text = match each(0..5) {
      0 => {
        approver = invited("dee", :deputy)
        "You added or changed 2.0.1, so someone else has to approve it."
      }
      1 => {
        approver = ann
        "Only a manager or a deputy can approve a release."
      }
      2 => {
        declare(ann, "2.0.1", "Tags", "nested", ["flat", "nested"])
        "Tags has changed since"
      }
      3 => {
        declare(ann, "2.0.1", "Notes", "text", ["text"])
        "The register has changed"
      }
      else => {
        accept(manager, propose(ann, "2.0", "Tags", "nested", ["nested"]))
        "Tags has changed since"
      }
    }

    earlier = (register_of(ann), newest_lines(ann))
    expect approver.send(loaded) fails e and e.message.starts_with(message)
    expect (register_of(ann), newest_lines(ann)) == earlier
  })
}

test "a review has to be of the draft with just the ticked corrections" {
  play(() => {
    (manager, ann) = with_hotfixes_behind()
    (shown, draft) = (register_of(ann), release_of(ann, "2.0.1"))
    lags = lags_of(shown, draft)
    (reviewed, ticked) = each((copy draft, copy lags), (behind.caught_up(draft, lags), List<Lag>()))
    expect manager.send(
      Server.approvals.approve(draft.id, Seen.of(Review.of(shown, reviewed)), "", ticked)
    ) fails e and e.code == "changed_elsewhere"
  })
}

test "the correction and the approval are both saved or neither is, even if the server crashes" {
  set_time_limit(5m)
  play(() => {
    (manager, ann) = with_hotfixes_behind()
    (same_call, approval) =
      (manager.with_header("idempotency-key", "k1"), approving(manager, "2.0.1", ticked: ["Tags"]))
    _ = simulate(() => same_call.post_call(approval))
    expect release_of(ann, "2.0.1").is_approved()
      == (says(ann, "2.0.1", "Tags") == "write flat and read flat")
    same_call.send(approval)
    expect newest_lines(ann).count(line => line.contains("set Tags in 2.0.1")) == 1
  })
}

test "when an edit races with both ways of using the correction, just one of them is saved" (
  _seed: sim.Seed,
) {
  set_time_limit(5m)
  play(() => {
    ((manager, ann), bo) = (with_hotfixes_behind(), invited("bo"))
    approval = approving(manager, "2.0.1", ticked: ["Tags"])
    using = using_correction(ann, "2.0.1", "Tags")
    change = declaring(bo, "2.0.1", "Tags", Declaration { writes: :nothing })
    simulate(only: [], () => {
      are_saved = tasks.map_index(3, i => match i {
        0 => manager.post_call(approval).status() == 200
        1 => ann.post_call(using).status() == 200
        else => bo.post_call(change).status() == 200
      })

      expect are_saved.count(it => it) == 1
      expect release_of(ann, "2.0.1").is_approved() == are_saved[0]
      expect says(ann, "2.0.1", "Tags")
        == (if are_saved[2] {
          "write nothing and read nothing"
        } else {
          "write flat and read flat"
        })
    })
  })
}

// ## The boxes in the approval dialog

const not_saved = "This didn't save the corrections that you ticked."

fn box(kind: Str) -> Text { css("dialog [aria-label='Use the correction for {kind}']") }

test "a manager types a note, ticks one of two corrections, and approves with one press"
    with test_tabs {
  play(() => {
    (manager, ann) = with_hotfixes_behind()
    accept(manager, propose(ann, "2.0", "Notes", "markdown", ["markdown"]))
    expect all_behind(ann) == ["2.0.1 Notes", "2.0.1 Tags"]
    tab = open_approval_dialog(manager, "2.0.1")
    expect tab.texts(css("dialog .lag label")) == ["Use the correction", "Use the correction"]
    tab.type("Note (optional)", "It still opens old notes.")
    tab.click(box("Tags"))
    tab.set_network(each(:ok, :lost_reply(1)))
    tab.click("Approve and freeze")
    expect becomes_true(45s, () => tab.is_visible("2.0.1 is approved and frozen."))
    expect not tab.screen().contains("n't save")

    frozen = release_of(ann, "2.0.1")
    expect frozen.approval?.note == "It still opens old notes."
      and frozen.approval?.way_back == "2.0"
    expect says(ann, "2.0.1", "Tags") == "write flat and read flat"
    expect says(ann, "2.0.1", "Notes") == "write markdown and read text, markdown"
    expect not register_of(ann).is_corrected(frozen)
    expect tab.texts(css(".history p")) == [
      "Release manager approved 2.0.1 with a way back to 2.0",
      "Release manager set Tags in 2.0.1 to write flat and read flat",
      "ann added release 2.0.1, as a copy of 2.0",
    ]
  })
}

test "leaving the dialog saves nothing, and the box starts unticked again" with test_tabs {
  play(() => {
    (manager, ann) = with_hotfixes_behind()
    earlier = (register_of(ann), newest_lines(ann))
    tab = open_approval_dialog(manager, "2.0.1")
    tab.click(box("Tags"))
    expect tab.is_checked(box("Tags"))
    match each(0..3) {
      0 => tab.click("Cancel")
      1 => tab.press("escape")
      else => tab.reload()
    }

    expect (register_of(ann), newest_lines(ann)) == earlier
    tab.click("Review and approve")
    expect not tab.is_checked(box("Tags"))
    tab.click("Approve and freeze")
    expect release_of(ann, "2.0.1").is_approved() and way_back_of(ann, "2.1") == "2.0.1"
    expect says(ann, "2.0.1", "Tags") == "write flat and read flat, nested"
  })
}

test "the dialog shows the way back and the warnings that a ticked correction would give"
    with test_tabs {
  play(() => {
    (manager, ann) = (shipped_up_to_2_0(), invited("ann"))
    list_attachments(ann)
    accept(manager, propose(ann, "1.0 to 2.0", "Attachments", "files", ["files"]))
    (tab, blank) =
      (open_approval_dialog(manager, "2.1"), "Approval would freeze a blank for Attachments.")
    expect tab.is_visible("A device that runs 2.1 can't safely be rolled back.")
    expect tab.has_text(css("dialog"), blank)

    tab.click(box("Attachments"))
    expect tab.is_visible("Devices can be rolled back to 2.0.")
    expect not tab.has_text(css("dialog"), blank)
    expect tab.texts(css(".standing h2")) == ["There's no way back"]
    tab.click("Approve and freeze")
    expect tab.is_visible("Release manager approved it with a way back to 2.0.")
  })
}

test "a correction that takes away the way back calls for a reason, and isn't saved without one"
    with test_tabs {
  play(() => {
    (manager, ann) = with_hotfixes_behind()
    accept(manager, propose(ann, "2.0", "Tags", "nested", ["flat"]))
    tab = open_approval_dialog(manager, "2.0.1")
    expect tab.is_visible("Devices can be rolled back to 2.0.")
    tab.click(box("Tags"))
    tab.click("Approve and freeze")
    expect tab.is_visible("Say why it should ship with no way back. {not_saved}")
    expect all_behind(ann) == ["2.0.1 Tags"]

    tab.type("Why should it ship anyway?", "It's no worse than 2.0.")
    tab.click("Approve and freeze")
    expect tab.is_visible("Release manager approved it with no way back.")
    expect says(ann, "2.0.1", "Tags") == "write nested and read flat"
  })
}

test "a ticked correction to a blank is warned of, and frozen with a reason" with test_tabs {
  play(() => {
    manager = shipped_up_to_2_0()
    accept(manager, manager.send(proposing(manager, "2.0", "Sketches", Declaration {})))
    tab = open_approval_dialog(manager, "2.1")
    tab.click(box("Sketches"))
    expect tab.has_text(css("dialog"), "Approval would freeze a blank for Sketches.")
    tab.type("Why should it ship anyway?", "Nobody knows yet.")
    tab.click("Approve and freeze")
    expect newest_lines(manager)[..2] == [
      "Release manager approved 2.1 with no way back",
      "Release manager set Sketches in 2.1 to write (blank) and read (blank)",
    ]
  })
}

test "a deputy who ticks a box is told why they can't approve, until they untick it"
    with test_tabs {
  play(() => {
    ((_, ann), dee) = (with_hotfixes_behind(), invited("dee", :deputy))
    tab = open_approval_dialog(dee, "2.0.1")
    tab.click(box("Tags"))
    expect tab.has_text(
      css("dialog"),
      "someone else would have to approve it. Nothing has been saved.",
    )
    expect tab.texts(css("dialog button")) == ["Close"]
    tab.click(box("Tags"))
    tab.click("Approve and freeze")
    expect tab.is_visible("dee approved it with a way back to 2.0.")
    expect says(ann, "2.0.1", "Tags") == "write flat and read flat, nested"
  })
}

test "someone else's edit stops the press once, whenever it comes, and nothing is saved"
    with test_tabs {
  play(() => {
    (manager, ann) = with_hotfixes_behind()
    (tab, timing) =
      (open_approval_dialog(manager, "2.0.1"), each("before the tick", "after it", "in flight"))
    if timing != "before the tick" { tab.click(box("Tags")) }
    if timing == "in flight" {
      tab.set_network(:late_request(5s))
      tab.click("Approve and freeze")
    }

    declare(ann, "2.0.1", "Settings", "json", ["json"])
    wait(30s)
    tab.set_network(:ok)
    if timing == "before the tick" { tab.click(box("Tags")) }
    if timing != "in flight" { tab.click("Approve and freeze") }
    expect tab.has_text(css("dialog"), "changed since") and tab.has_text(css("dialog"), not_saved)
    expect all_behind(ann) == ["2.0.1 Tags"]

    tab.click("Approve and freeze")
    expect release_of(ann, "2.0.1").is_approved()
    expect says(ann, "2.0.1", "Tags") == "write flat and read flat"
  })
}

test "a tick doesn't carry over to a newer correction" with test_tabs {
  play(() => {
    (manager, ann) = with_hotfixes_behind()
    tab = open_approval_dialog(manager, "2.0.1")
    tab.click(box("Tags"))
    accept(manager, propose(ann, "2.0", "Tags", "nested", ["nested"]))
    wait(15s)
    expect not tab.is_checked(box("Tags"))
    tab.click("Approve and freeze")
    expect tab.has_text(css("dialog"), not_saved) and not release_of(ann, "2.0.1").is_approved()
  })
}

test "if it's approved elsewhere first, the page says whether the ticked correction is in it"
    with test_tabs {
  play(() => {
    (manager, _) = with_hotfixes_behind()
    tab = open_approval_dialog(manager, "2.0.1")
    tab.click(box("Tags"))
    (is_other, is_ticked) = each((true, false), (true, true), (false, false))
    first = if is_other { invited("max", :manager) } else { copy manager }
    first.send(approving(first, "2.0.1", ticked: if is_ticked { ["Tags"] } else { [] }))
    wait(15s)
    expect tab.is_visible("Someone else approved 2.0.1 first, so your approval wasn't saved.")
      == is_other
    expect tab.is_visible("2.0.1 was approved, so your change to Tags wasn't saved.")
      == not is_ticked
    expect tab.is_visible("2.0.1 was approved. You had no unsaved change to Tags.") == is_ticked
  })
}

test "if no reply comes, the page doesn't say that the correction wasn't saved" with test_tabs {
  play(() => {
    (manager, ann) = with_hotfixes_behind()
    tab = open_approval_dialog(manager, "2.0.1")
    tab.click(box("Tags"))
    tab.set_network(:lost_reply(100))
    tab.click("Approve and freeze")
    wait(2m)
    expect says(ann, "2.0.1", "Tags") == "write flat and read flat"
    expect not tab.screen().contains("n't save")
  })
}
