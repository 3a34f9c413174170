import sim
import tasks
import test_tabs { css }
import server/scenarios { kill, start, wait }
import ./main { play }
import ./overview
import ./team { invited }

with scenarios

test "releases are listed by version, whichever was added first" with test_tabs {
  play(() => {
    tab = invited("ann").open_tab("/releases")
    expect tab.is_visible("No releases yet.")
    for version in ["1.9", "1.10", "1.9.1"] {
      tab.click("Add a release")
      tab.type("Version", version)
      tab.click("Add")
      expect tab.is_visible("Release {version}")
      tab.click("Releases")
    }

    expect tab.texts(css("td .version")) == ["1.10", "1.9.1", "1.9"]
  })
}

test "a version that's malformed or taken is explained" with test_tabs {
  play(() => {
    ann = invited("ann")
    _ = ann.send(Server.releases.add("2.0", "", none))
    tab = ann.open_tab("/releases")
    tab.click("Add a release")
    tab.type("Version", "next")
    tab.click("Add")
    expect tab.is_visible("Enter a version such as 2.4, 2.4.1 or 3.0-beta.2.")
    tab.type("Version", "2.0.0")
    tab.click("Add")
    expect tab.is_visible("There's already a release 2.0.")
  })
}

test "a developer renumbers a draft, and then deletes it" with test_tabs {
  play(() => {
    ann = invited("ann")
    address = "/releases/{ann.send(Server.releases.add("2.0", "", none))}"
    tab = ann.open_tab(address)
    tab.click("Edit details")
    tab.type("Version", "2.1")
    tab.type("Summary", "Faster search")
    tab.click("Save")
    expect tab.is_visible("Release 2.1") and tab.is_visible("Faster search")

    tab.click("Delete draft")
    tab.click("Delete")
    expect tab.is_visible("No releases yet.")
    tab.visit(address)
    expect tab.is_visible("There's no such release")
  })
}

test "a page that's behind can't overwrite or delete someone else's work" {
  play(() => {
    (ann, bo) = (invited("ann"), invited("bo"))
    id = ann.send(Server.releases.add("2.0", "", none))
    seen = ReleaseDetails { version: "2.0", summary: "" }
    _ = ann.send(Server.releases.update(id, Edit.of(seen, ReleaseDetails {
      ..seen,
      summary: "Sync",
    })))

    renumbering =
      Server.releases.update(id, Edit.of(seen, ReleaseDetails { ..seen, version: "3.0" }))
    deleting =
      Server.releases.delete(id, Seen.of(ReleaseContents { details: seen, declarations: Map() }))
    expect bo.send(renumbering) fails e and e.code == "changed_elsewhere"
    expect bo.send(deleting) fails e and e.code == "changed_elsewhere"
  })
}

// A scene is too long for `simulate` to try many orders by itself, but each seed gets another.
test "of three people who add the same version at once, one succeeds" (_seed: sim.Seed) {
  set_time_limit(5m)
  play(() => {
    team = ["ann", "bo", "cy"].map(name => invited(name))
    simulate(only: [], () => {
      replies =
        tasks.map_index(team.size, i => team[i].post_call(Server.releases.add("2.0", "", none)))
      expect replies.count(reply => reply.status() == 200) == 1
      expect replies.count(reply => reply.contains("There's already a release 2.0.")) == 2
      expect team[0].send(Server.overview.get()).register.releases.size == 1
    })
  })
}

test "a release is added once whatever the network does, and outlasts a crash" with test_tabs {
  play(() => {
    ann = invited("ann")
    tab = ann.open_tab("/releases")
    tab.click("Add a release")
    tab.type("Version", "2.0")
    tab.set_network(each(:lost_request(1), :lost_reply(1), :repeat(5s)))
    tab.click("Add")
    wait(45s)
    expect tab.is_visible("Release 2.0")
    kill()
    start([])
    expect ann.send(Server.overview.get()).register.releases.size == 1
  })
}
