import calls { Edit }
import sim { Sim }
import test_tabs { css }
import server/scenarios { TestClient }
import ../share/details { KindDetails }
import ../share/register { Remark }
import ../share/versions { Version }
import ./account { UserName }
import ./kinds
import ./main { play }
import ./releases
import ./sample { add_release, approve, declare, edit_details, open_release, shipped_up_to_2_0 }
import ./team { invited }

with scenarios

test "a release's page says who changed it, and leaves out a save that changed nothing"
    with test_tabs {
  play(() => {
    (_, ann) = (shipped_up_to_2_0(), invited("ann"))
    declare(ann, "3.0", "Settings", "json", ["json", "ini", "json"])
    declare(ann, "3.0", "Settings", "json", ["ini", "json"])
    tab = open_release(ann, "3.0")
    tab.click("Edit details")
    tab.type("Version", "3.1")
    tab.click("Save")
    expect tab.texts(css(".history p")) == [
      "ann renumbered 3.0 as 3.1",
      "ann set Settings in 3.0 to write json and read ini, json",
      "Release manager set Settings in 3.0 to write (blank) and read (blank)",
      "Release manager set Notes in 3.0 to write blocks and read markdown, blocks",
      "Release manager added release 3.0, as a copy of 2.1",
    ]
  })
}

test "a summary that's changed along with the version is in the history" with test_tabs {
  play(() => {
    tab = open_release(shipped_up_to_2_0(), "3.0")
    tab.click("Edit details")
    tab.type("Version", "3.1")
    tab.type("Summary", "Only a small fix")
    tab.click("Save")
    expect tab.texts(css(".history p"))[0]
      == "Release manager renumbered 3.0 as 3.1, and changed its summary"
  })
}

test "the history tells of just the parts that an edit changed, in any combination" {
  play(() => {
    (ann, is_renamed, is_described) = (invited("ann"), each(false, true), each(false, true))
    remark: Remark = if is_described { "New words" } else { "" }

    release_id = ann.send(Server.releases.add("1.0", "", none))
    edit_details(ann, "1.0", version: if is_renamed { "7.7" } else { "1.0" }, summary: remark)
    of_release = whole_story(ann, release_id)
    expect (of_release.contains("7.7"), of_release.contains("summary"))
      == (is_renamed, is_described)

    kind_id = ann.send(Server.kinds.add("Notes", "", none))
    _ = ann.send(
      Server.kinds.update(
        kind_id,
        Edit.of(
          KindDetails { name: "Notes", description: "" },
          KindDetails { name: if is_renamed { "Pages" } else { "Notes" }, description: remark },
        ),
      )
    )
    of_kind = whole_story(ann, kind_id)
    expect (of_kind.contains("Pages"), of_kind.contains("description"))
      == (is_renamed, is_described)
  })
}

fn whole_story(member: TestClient, subject_id: Str) -> Text {
  member.send(Server.history.latest(subject_id)).map(entry => copy entry.text).join(". ")
}

test "the history has every change, in pages, even for a draft that was deleted" with test_tabs {
  play(() => {
    tab = open_release(shipped_up_to_2_0(), "3.0")
    for step in ["Delete draft", "Delete", "History"] { tab.click(step) }
    newest = tab.texts(css(".history p"))
    expect newest[..3] == [
      "Release manager deleted the draft 3.0",
      "Release manager approved 2.0 with no way back",
      "Release manager approved 1.2 with a way back to 1.1",
    ]

    // Before that there were 4 kinds, 9 formats, 6 releases, 13 declarations and 4 approvals.
    tab.click("Older changes")
    oldest = tab.texts(css(".history p"))
    expect newest.size + oldest.size == 37
    expect oldest.last() == "Release manager listed Notes as a kind of data"
  })
}

test "a new name is used from then on, and doesn't rewrite what came before" with test_tabs {
  play(() => {
    manager = shipped_up_to_2_0()
    tab = manager.open_tab("/account")
    tab.type("Your name", "Mara")
    tab.click("Change name")
    approve(manager, "2.1")
    tab.click("History")
    expect tab.texts(css(".history strong"))[..2] == ["Mara", "Release manager"]
  })
}

test "a deputy can't pass off an approval as the manager's" with test_tabs {
  play(() => {
    (manager, dee) = (shipped_up_to_2_0(), invited("dee", :deputy))
    expect dee.send(Server.account.rename(Edit.of("dee", "Release manager"))) fails e
      and e.message == "Release manager is already listed."

    // Some names are free and still mislead, so each record also says what she's called now.
    _ = dee.send(Server.account.rename(Edit.of("dee", "The manager")))
    approve(dee, "2.1")
    _ = dee.send(Server.account.rename(Edit.of("The manager", "dee")))
    tab = open_release(manager, "2.1")
    expect tab.is_visible("The manager (now dee) approved it with a way back to 2.0.")
    expect tab.texts(css(".history p"))[0]
      == "The manager (now dee) approved 2.1 with a way back to 2.0"
    tab.click("Releases")
    expect tab.is_visible("The manager (now dee)")
  })
}

const passed_around: List<UserName> = ["ann", "bo", "cy", "Ann", "Mara", "Release manager"]

test "however names are passed around, each line leads to the one person who made it" (
  _seed: sim.Seed,
) with test_tabs {
  set_time_limit(5m)
  play(() => {
    team = ["ann", "bo", "cy"].map(name => invited(name))
    var called: List<UserName> = ["ann", "bo", "cy"], authors = List<(Int, UserName)>()
    for step in 0..12 {
      (who, wanted) = (Sim.below(team.size), sim.one_of(passed_around))
      others = called.filter(name => name != called[who]) + ["Release manager"]
      is_free = not others.any(name => name.equals_no_case_ascii(wanted))
      reply = team[who].post_call(Server.account.rename(Edit.of(called[who], wanted)))
      expect reply.status() == (if is_free { 200 } else { 400 })
      if is_free { called[who] = wanted }

      add_release(team[who], Version.of("1.{step}") else panic("it's a version"))
      authors.push((who, copy called[who]))
    }

    shown = team[0].open_tab("/history").texts(css(".history p")).reversed()
    expect shown.map(line => Text(line.cut_text(" added release").0))
      == authors.map(((who, then)) => if then == called[who] {
        "{then}"
      } else {
        "{then} (now {called[who]})"
      })
  })
}
