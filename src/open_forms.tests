// What someone is told if a release is approved while they have one of its forms open.
import test_tabs { BrowserTab, css }
import server/scenarios { wait }
import ../share/register { Release }
import ./main { play }
import ./sample { approve, kind_of, open_release, release_of, shipped_up_to_2_0 }
import ./team { invited }

with scenarios

test "a developer is told that their edit wasn't saved, until they dismiss that" with test_tabs {
  play(() => {
    (manager, ann) = (shipped_up_to_2_0(), invited("ann"))
    tab = open_release(ann, "2.1")
    tab.click("Edit Notes")
    tab.click("Reads text")
    approve(manager, "2.1")
    wait(15s)
    message = "2.1 was approved, so your change to Notes wasn't saved."
    expect tab.is_visible(message) and tab.count(css("dialog")) == 0
    wait(1m)
    expect tab.is_visible(message)
    tab.click("Dismiss")
    wait(5s)
    expect not tab.is_visible(message)
    expect release_of(ann, "2.1").declaration(kind_of(ann, "Notes")).reads == ["markdown", "blocks"]
  })
}

table Form    | button: Str          | submit: Str {
  declaration | "Edit Notes"         | "Save"
  details     | "Edit details"       | "Save"
  approval    | "Review and approve" | "Approve and freeze"
}

fn Form.fill_in(self, tab: BrowserTab) {
  match self {
    :declaration => tab.click("Reads text")
    :details => tab.type("Summary", "Edited")
    :approval => tab.type("Note (optional)", "Edited")
  }
}

fn Form.got_into(self, release: Release) -> Bool {
  match self {
    :declaration => release.declarations.any((_, declared) => declared.reads.has("text"))
    :details => release.summary == "Edited"
    :approval => release.approval?.note == "Edited"
  }
}

// When the form is sent, compared with the manager's approval.
type Timing = not_sent | after_it | overtaken | before_it | before_it_with_no_reply

test "whenever an approval comes, each form says that it wasn't saved just if it wasn't"
    with test_tabs {
  set_time_limit(5m)
  play(() => {
    (manager, dee) = (shipped_up_to_2_0(), invited("dee", :deputy))
    (form, timing) = (Form.all[each(0..Form.all.size)], Timing.all[each(0..Timing.all.size)])
    tab = open_release(dee, "2.1")
    tab.click(form.button)
    form.fill_in(tab)
    match timing {
      :not_sent | :before_it => {}
      :after_it => tab.set_network(:offline)
      :overtaken => tab.set_network(:late_request(5s))
      :before_it_with_no_reply => tab.set_network(:lost_reply(3))
    }

    if timing is not :not_sent | :after_it { tab.click(form.submit) }
    if not release_of(manager, "2.1").is_approved() { approve(manager, "2.1") }
    if timing is :after_it {
      tab.click(form.submit)
      tab.set_network(:ok)
    }

    wait(2m)
    is_saved = form.got_into(release_of(manager, "2.1"))
    expect is_saved == (timing is :before_it | :before_it_with_no_reply)
    expect tab.count(css("dialog")) == 0 and tab.is_visible("Approved")
    expect tab.screen().split_text("wasn't saved").list().size - 1 == (if is_saved { 0 } else { 1 })
  })
}

test "a form that holds just what was approved doesn't say that anything was lost" with test_tabs {
  play(() => {
    (manager, ann) = (shipped_up_to_2_0(), invited("ann"))
    (notes, details) = (open_release(ann, "2.1"), open_release(ann, "2.1"))
    notes.click("Edit Notes")
    for _ in 0..2 { notes.click("Reads markdown") }
    details.click("Edit details")

    approve(manager, "2.1")
    wait(1m)
    expect notes.is_visible("2.1 was approved. You had no unsaved change to Notes.")
    expect details.is_visible("2.1 was approved. You had no unsaved change to its details.")
  })
}
