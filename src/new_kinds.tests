// A kind of data is new until a release is approved while it's listed.
import test_tabs { css }
import server/scenarios { wait }
import ../share/versions { Version }
import ./formats
import ./kinds
import ./main { play }
import ./releases
import ./sample {
  approving, declare, open_approval_dialog, open_release, release_of, shipped_up_to_2_0,
}
import ./team { invited }

with scenarios

test "a new kind needs a manager, who is shown its first version" with test_tabs {
  play(() => {
    (manager, ann, dee) = (shipped_up_to_2_0(), invited("ann"), invited("dee", :deputy))
    _ = ann.send(Server.kinds.add("Reminders", "", "30"))
    expect dee.send(approving(dee, "2.1")) fails e
      and e.message == "Reminders is new, so it needs a manager."

    deputy_tab = open_release(dee, "2.1")
    expect deputy_tab.is_visible("There's a way back, to 2.0")
    expect deputy_tab.is_visible("Reminders is new, so it needs a manager.")
      and not deputy_tab.is_visible("Review and approve")

    warnings: List<Text> = [
      "Reminders is new, and is first kept by 30. Approval makes it permanent.",
      "2.1 is silent on Reminders, so it counts as not keeping it.",
    ]
    tab = open_release(manager, "2.1")
    expect tab.texts(css(".cautions li")) == warnings
    tab.click("Review and approve")
    expect tab.texts(css("dialog .cautions li")) == warnings
    expect tab.is_focused(css("dialog .alert.success"))
    tab.click("Approve and freeze")
    expect tab.is_visible("Release manager approved it with a way back to 2.0.")

    _ = ann.send(Server.releases.add("2.2", "", release_of(ann, "2.1").id))
    next = open_release(dee, "2.2")
    expect next.texts(css(".cautions li")) == []
    next.click("Review and approve")
    expect next.is_focused("Note (optional)")
    next.click("Approve and freeze")
    expect next.is_visible("dee approved it with a way back to 2.1.")
  })
}

test "a manager is warned that approved releases would stay blank for a new kind" with test_tabs {
  play(() => {
    tab = open_release(shipped_up_to_2_0(), "2.1")
    _ = invited("ann").send(Server.kinds.add("Test", "", none))
    tab.reload()
    tab.click("Review and approve")
    expect tab.texts(css("dialog .cautions li")) == [
      "Test is new, and has no first version. Approval makes it permanent.",
      "Approved releases would stay blank for Test.",
      "Upgrading from 2.0 is unsafe: Blank for Test.",
      "Approval would freeze a blank for Test.",
    ]
  })
}

test "a deputy's open dialog offers no approval while kinds are new" with test_tabs {
  play(() => {
    (manager, dee) = (shipped_up_to_2_0(), invited("dee", :deputy))
    tab = open_approval_dialog(dee, "2.1")
    _ = manager.send(Server.kinds.add("Alarms", "", "4.0"))
    _ = manager.send(Server.kinds.add("Trash", "", "4.0"))
    wait(15s)
    expect tab.has_text(css("dialog"), "Alarms, Trash are new, so they need a manager.")
    expect tab.texts(css("dialog button")) == ["Close"]
  })
}

// The approved releases go up to 2.0, and the draft is 2.1.
table Start   | since: Version? | leaves_blanks: Bool | is_after_draft: Bool {
  unstated    | none            | true                | false
  in_the_past | "1.1"           | true                | false
  at_approved | "2.0"           | true                | false
  in_between  | "2.0.1"         | false               | false
  at_draft    | "2.1"           | false               | false
  after_draft | "2.2"           | false               | true
}

test "each new kind is named, with just the warnings that its first version calls for"
    with test_tabs {
  set_time_limit(5m)
  play(() => {
    (manager, start, is_declared) =
      (shipped_up_to_2_0(), Start.all[each(0..Start.all.size)], each(false, true))
    _ = manager.send(Server.kinds.add("Alarms", "", "9.0"))
    id = manager.send(Server.kinds.add("Trash", "", start.since))
    if is_declared {
      manager.send(Server.formats.add(id, "bin", ""))
      declare(manager, "2.1", "Trash", "bin", ["bin"])
    }

    shown = open_release(manager, "2.1").texts(css(".cautions li"))
    first = if start.since is some(since) {
      "is first kept by {since}"
    } else {
      "has no first version"
    }

    expect shown.filter(line => line.contains("is new")) == [
      "Alarms is new, and is first kept by 9.0. Approval makes it permanent.",
      "Trash is new, and {first}. Approval makes it permanent.",
    ]

    expect shown.has("2.1 is silent on Trash, so it counts as not keeping it.")
      == (start.is_after_draft and not is_declared)
    expect shown.has("Approved releases would stay blank for Trash.") == start.leaves_blanks
  })
}
