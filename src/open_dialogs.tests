// A press in a dialog is refused once for whatever has changed since that was opened.
import sim { Sim }
import test_tabs { BrowserTab, css }
import server/scenarios { TestClient, wait }
import ./corrections
import ./main { play }
import ./people
import ./sample {
  accept, add_copy, declare, open_approval_dialog, open_release, propose, propose_tags, register_of,
  reinstate, release_of, shipped_up_to_2_0, with_hotfixes_behind, withdraw,
}
import ./team { id_of, invited }

with scenarios, test_tabs

const changed_before_opening =
  "That wasn't saved, because this has changed since you opened it. Please check it and try again."

fn says_to_look_again(tab: BrowserTab) -> Bool { tab.has_text(css("dialog"), "Look again") }

test "a deputy is told of an edit that came with their button, while their window was hidden" {
  play(() => {
    (manager, ann, bo) = (shipped_up_to_2_0(), invited("ann"), invited("bo"))
    (tab, is_edited) = (open_approval_dialog(invited("dee", :deputy), "2.1"), each(true, false))
    id = propose_tags(ann)
    wait(15s)
    expect tab.texts(css("dialog button")) == ["Close"]

    tab.hide()
    if is_edited { declare(bo, "2.1", "Tags", "flat", ["flat", "nested"]) }
    manager.send(Server.corrections.reject(id, "No."))
    tab.show()
    wait(15s)
    tab.click("Approve and freeze")
    if is_edited {
      expect not release_of(ann, "2.1").is_approved() and says_to_look_again(tab)
    } else {
      expect release_of(ann, "2.1").approval?.way_back == "2.0"
    }
  })
}

test "a deputy is told of an acceptance that brought their button back" {
  play(() => {
    manager = shipped_up_to_2_0()
    tab = open_approval_dialog(invited("dee", :deputy), "2.1")
    id = propose(manager, "2.0", "Notes", "text", ["text", "markdown"])
    wait(15s)
    expect tab.texts(css("dialog button")) == ["Close"]

    accept(manager, id)
    wait(15s)
    tab.click("Approve and freeze")
    expect not release_of(manager, "2.1").is_approved() and says_to_look_again(tab)
    expect tab.texts(css("dialog .cautions li"))
      == ["Upgrading from 2.0 is unsafe: Can't read Notes."]
    tab.click("Approve and freeze")
    expect release_of(manager, "2.1").approval?.way_back == "2.0"
  })
}

test "a deputy is told of an edit that came with their button, while their dialog was closed" {
  play(() => {
    (manager, ann, bo) = (shipped_up_to_2_0(), invited("ann"), invited("bo"))
    tab = open_approval_dialog(invited("dee", :deputy), "2.1")
    id = propose_tags(ann)
    wait(15s)
    tab.click("Close")

    tab.hide()
    declare(bo, "2.1", "Tags", "flat", ["flat", "nested"])
    manager.send(Server.corrections.reject(id, "No."))
    tab.show()
    wait(15s)
    for step in ["Review and approve", "Approve and freeze"] { tab.click(step) }
    expect tab.is_visible(changed_before_opening) and not release_of(ann, "2.1").is_approved()
    tab.click("Approve and freeze")
    expect release_of(ann, "2.1").approval?.way_back == "2.0"
  })
}

test "changes from before the dialog opened and from after it each stop a press" {
  play(() => {
    (tab, bo) = (open_release(shipped_up_to_2_0(), "2.1"), invited("bo"))
    declare(bo, "2.1", "Settings", "json", ["json"])
    wait(15s)
    tab.click("Review and approve")
    declare(bo, "2.1", "Tags", "flat", ["flat", "nested"])
    wait(15s)

    tab.click("Approve and freeze")
    expect says_to_look_again(tab)
    tab.click("Approve and freeze")
    expect tab.is_visible(changed_before_opening) and not release_of(bo, "2.1").is_approved()
    tab.click("Approve and freeze")
    expect release_of(bo, "2.1").is_approved()
  })
}

test "a change to one draft doesn't stop a press for another" {
  play(() => {
    (_, ann, bo) = (shipped_up_to_2_0(), invited("ann"), invited("bo"))
    add_copy(ann, "2.0.1", of: "2.0")
    tab = open_approval_dialog(invited("dee", :deputy), "2.1")
    declare(bo, "2.1", "Settings", "json", ["json"])
    wait(15s)
    tab.click("Cancel")
    tab.click(css(".older a.version", text: "2.0.1"))
    for step in ["Review and approve", "Approve and freeze"] { tab.click(step) }
    expect release_of(ann, "2.0.1").approval?.way_back == "2.0"
  })
}

// ## Whatever the dialog offers in between

// The ways in which a deputy's button can go and come back, or else stay.
type Gap = no_gap | open_correction | ticked_box | demotion | lost_way_back

// What happens to the draft meanwhile.
type Change = no_change | edit_undone | edited | accepted | withdrawn_and_reinstated

// In these scenes the draft is 2.0.1, which is behind on Notes, so that its dialog has a box.
const notes_box = "dialog [type=checkbox]"

fn make(change: Change, manager: TestClient, ann: TestClient) {
  match change {
    :no_change => {}
    :edited | :edit_undone => {
      declare(ann, "2.0.1", "Settings", "json", ["json"])
      wait(15s)
      if change is :edit_undone { declare(ann, "2.0.1", "Settings", "json", ["ini", "json"]) }
    }
    :accepted => accept(manager, propose(ann, "1.0", "Tags", "flat", ["flat", "nested"]))
    :withdrawn_and_reinstated => {
      withdraw(manager, "1.0")
      reinstate(manager, "1.0")
    }
  }
}

test "the first press approves just if nothing has changed, and the second always does" (
  _seed: sim.Seed,
) {
  set_time_limit(5m)
  play(() => {
    ((manager, ann), dee) =
      (with_hotfixes_behind(kind: "Notes", format: "markdown"), invited("dee", :deputy))
    dee_id = id_of(manager, "dee")
    (tab, gap, change) =
      (open_approval_dialog(dee, "2.0.1"), sim.one_of(Gap.all), sim.one_of(Change.all))
    var doubt = ""
    match gap {
      :no_gap => {}
      :open_correction => doubt = propose_tags(ann)
      :ticked_box => tab.click(css(notes_box))
      :demotion => _ = manager.send(Server.people.set_role(dee_id, :developer))
      :lost_way_back => declare(ann, "2.0.1", "Sketches", "strokes", ["svg"])
    }

    wait(15s)
    expect tab.is_visible("Approve and freeze") == (gap is :no_gap)
    is_hidden = Sim.below(2) == 0
    if is_hidden { tab.hide() }
    make(change, manager, ann)
    match gap {
      :no_gap | :ticked_box => {}
      :open_correction => manager.send(Server.corrections.reject(doubt, "No."))
      :demotion => _ = manager.send(Server.people.set_role(dee_id, :deputy))
      :lost_way_back => declare(ann, "2.0.1", "Sketches", "svg", ["svg"])
    }

    if is_hidden { tab.show() }
    wait(15s)
    if gap is :ticked_box { tab.click(css(notes_box)) }
    if Sim.below(3) == 0 { reopen(tab) }
    tab.click("Approve and freeze")
    if change is not :no_change | :edit_undone {
      expect not release_of(ann, "2.0.1").is_approved() and says_to_look_again(tab)
      if Sim.below(3) == 0 { reopen(tab) }
      tab.click("Approve and freeze")
    }

    expect release_of(ann, "2.0.1").approval?.way_back == "2.0"
  })
}

fn reopen(tab: BrowserTab) {
  tab.click("Cancel")
  tab.click("Review and approve")
}

test "an edit that comes with the answer to the approver's own save isn't taken for theirs" {
  play(() => {
    (manager, ann) = with_hotfixes_behind(kind: "Notes", format: "markdown")
    tab = open_release(manager, "2.0.1")
    tab.set_network(:late_request(5s), only: "use_correction")
    tab.click("Use the correction for Notes")
    tab.click("Review and approve")
    make(:edited, manager, ann)
    tab.click("Approve and freeze")
    expect not release_of(ann, "2.0.1").is_approved() and says_to_look_again(tab)
  })
}

test "an edit that comes after they've been told of another stops them again" {
  play(() => {
    (manager, ann) = with_hotfixes_behind(kind: "Notes", format: "markdown")
    (tab, is_in_flight) = (open_approval_dialog(manager, "2.0.1"), each(true, false))
    if is_in_flight {
      tab.set_network(:late_request(5s), only: "approve")
      tab.click("Approve and freeze")
    }

    make(:edited, manager, ann)
    if not is_in_flight { tab.click("Approve and freeze") }
    expect says_to_look_again(tab)
    tab.set_network(:ok)
    make(:accepted, manager, ann)
    wait(15s)
    tab.click("Approve and freeze")
    expect not release_of(ann, "2.0.1").is_approved()
    tab.click("Approve and freeze")
    expect release_of(ann, "2.0.1").is_approved()
  })
}

test "an edit from before the dialog opened stops a press too, unless it's the approver's own" {
  play(() => {
    (manager, ann) = with_hotfixes_behind(kind: "Notes", format: "markdown")
    (tab, is_own) = (open_approval_dialog(manager, "2.0.1"), each(true, false))
    tab.click("Cancel")
    if is_own {
      for step in ["Edit Settings", "Reads ini", "Save"] { tab.click(step) }
    } else {
      make(:edited, manager, ann)
    }

    tab.click("Review and approve")
    if each(true, false) { tab.click(css(notes_box)) }
    tab.click("Approve and freeze")
    if not is_own {
      expect not release_of(ann, "2.0.1").is_approved()
      expect tab.has_text(css("dialog"), "changed since")
      tab.click("Approve and freeze")
    }

    expect release_of(ann, "2.0.1").is_approved()
  })
}

test "a manager is told if the same step was taken and undone while their dialog was open" {
  play(() => {
    (manager, eve) = (shipped_up_to_2_0(), invited("eve", :manager))
    was_withdrawn = each(false, true)
    if was_withdrawn { withdraw(eve, "2.0") }
    (tab, verb) =
      (open_release(manager, "2.0"), if was_withdrawn { "Reinstate" } else { "Withdraw" })
    tab.click(verb)
    tab.type("Reason", "We know more.")
    for _ in 0..2 {
      if is_withdrawn(eve) { reinstate(eve, "2.0") } else { withdraw(eve, "2.0") }
      wait(15s)
    }

    tab.click("{verb} 2.0")
    expect is_withdrawn(eve) == was_withdrawn and tab.has_text(css("dialog"), "changed since")
    tab.click("{verb} 2.0")
    expect is_withdrawn(eve) != was_withdrawn
  })
}

fn is_withdrawn(member: TestClient) -> Bool {
  register_of(member).is_withdrawn(release_of(member, "2.0"))
}
