// The answers here were worked out by hand, from the table at the top of sample.tests.
import test_tabs { css }
import server/scenarios { anonymous, becomes_true }
import ../share/register { Name }
import ../share/versions { Version }
import ./formats
import ./kinds
import ./main { play }
import ./sample {
  accept, add_drafts, add_release, approve, declare, open_release, propose, release_of,
  shipped_up_to_2_0, withdraw,
}
import ./team { invited }

with scenarios

test "the grid says which moves are safe, and which data the others would lose" with test_tabs {
  play(() => {
    _ = shipped_up_to_2_0()
    tab = invited("vic", :viewer).open_tab("/")
    expect tab.texts(css("th")) == ["From ↓ To →", "3.0", "2.1", "2.0", "1.2", "1.1", "1.0"]
    expect tab.texts(css("td")).chunks(7).map(row => row.join("|").replace("Same release", "="))
      == [
        "3.0 Draft|=|Settings|Notes|Notes +2|Notes +2|Notes +2",
        "2.1 Draft|Settings|=||Tags +1|Tags +1|Notes +3",
        "2.0 Approved|Settings||=|Sketches|Sketches|Notes +2",
        "1.2 Approved|Settings|||=||Notes +1",
        "1.1 Approved|Notes|Notes|||=|",
        "1.0 Approved|Notes|Notes||||=",
      ]
    expect tab.count(css("td .move-safe")) == 11 and tab.count(css("td .move-safe.upgrade")) == 8
    expect tab.count(css("td .move-blank")) == 4 and tab.count(css("td .move-unreadable")) == 15
  })
}

test "choosing a move explains it, and puts it in the address" with test_tabs {
  play(() => {
    ann = invited("ann")
    add_drafts(ann)
    tab = ann.open_tab("/")
    tab.click("3.0 to 2.0: Can't read Notes. Blank for Settings")
    tab.reload()
    expect tab.is_visible("This rollback makes data unreadable.")
    expect tab.texts(css(".findings li")) == [
      "Notes 3.0 writes blocks, which 2.0 can't read.",
      "Tags 3.0 writes nested, which 2.0 reads.",
      "Settings 3.0 doesn't say what it writes.",
      "Sketches 3.0 writes svg, which 2.0 reads.",
    ]

    tab.click("Swap")
    expect tab.is_visible("A blank makes this upgrade unsafe.")
    expect tab.is_visible("3.0 doesn't say what it reads.")
    tab.type("To", "2.0")
    expect tab.is_visible("Choose two different releases.")
    tab.type("From", "1.2")
    expect tab.is_visible("This upgrade is safe.") and tab.is_visible("1.2 writes none.")

    tab.visit("/?from=9.9&to=1.0")
    expect tab.is_visible("There's no release 9.9, so another move is shown.")
  })
}

test "an address can spell a version in another way" with test_tabs {
  play(() => {
    ann = invited("ann")
    add_drafts(ann)
    tab = ann.open_tab("/?from=2.0.0&to=1.2")
    expect tab.value("From") == "2.0" and tab.count(css(".alert.warning")) == 0
  })
}

test "an open grid follows what a developer declares" with test_tabs {
  play(() => {
    (ann, tab) = (invited("ann"), invited("bo").open_tab("/"))
    expect tab.is_visible("There's no grid to draw yet")
    add_drafts(ann)
    expect becomes_true(15s, () => tab.is_visible("A blank makes this rollback unsafe."))
    declare(ann, "3.0", "Settings", "json", ["json"])
    expect becomes_true(15s, () => tab.is_visible("This rollback is safe."))
    expect tab.is_visible("2.1 is still a draft, so it doesn't count as a way back.")
  })
}

test "a long register's grid has the newest releases, and can be widened" with test_tabs {
  set_time_limit(2m)
  play(() => {
    ann = invited("ann")
    add_drafts(ann)
    for minor in 1..=21 {
      add_release(ann, Version.of("3.{minor}") else panic("it's a version"))
    }

    tab = ann.open_tab("/?newest=-1")
    expect tab.texts(css("td .version")).join(" ") == "3.21 3.20 3.19 3.18 3.17 3.16 3.15 3.14"
    expect tab.is_visible("and 24 more drafts")
    tab.type("Releases in the grid", "Newest 32 releases")
    expect tab.count(css("td .move")) == 27 * 26
  })
}

test "a visitor is only offered a sign-in" with test_tabs {
  play(() => {
    add_drafts(invited("ann"))
    expect anonymous().send(Server.overview.get()) fails e and e.kind is :signed_out
    tab = anonymous().open_tab("/")
    expect tab.is_visible("Sign in") and not tab.is_visible("Create an account")
  })
}

test "the first screen and the list of releases both show each way back" with test_tabs {
  play(() => {
    tab = shipped_up_to_2_0().open_tab("/")
    expect tab.texts(css(".current small"))
      == ["Newest approved", "Awaiting approval", "Awaiting approval"]
    expect tab.texts(css(".current .row"))
      == ["2.0 No way back", "2.1 Back to 2.0", "3.0 No way back"]

    tab.click("Releases")
    expect tab.texts(css("td")).chunks(5).map(row => "{row[0]}|{row[2..].join("|")}") == [
      "3.0|Draft|No way back|",
      "2.1|Draft|Back to 2.0|",
      "2.0|Approved|No way back|Release manager",
      "1.2|Approved|Back to 1.1|Release manager",
      "1.1|Approved|Back to 1.0|Release manager",
      "1.0|Approved|No way back|Release manager",
    ]
  })
}

test "a release's page has the moves to and from each older release" with test_tabs {
  play(() => {
    tab = open_release(shipped_up_to_2_0(), "2.1")
    expect tab.texts(css(".older td")).chunks(4).map(row => row.join("|")) == [
      "2.0|Approved|Safe|Safe",
      "1.2|Approved|Can't read Tags, Sketches|Safe",
      "1.1|Approved|Can't read Tags, Sketches|Can't read Notes",
      "1.0|Approved|Can't read Notes, Tags, Settings, Sketches|Can't read Notes",
    ]

    tab.click("Can't read Notes, Tags, Settings, Sketches")
    expect tab.value("From") == "2.1" and tab.value("To") == "1.0"
  })
}

fn is_in_view(tab: test_tabs.BrowserTab, target: Str) -> Bool {
  box = tab.bounding_box(target)
  bars = tab.bounding_boxes(css(".shell > header, .shell > header nav"))
  box.y >= 0.0 and box.y + box.height <= 660.0 and not bars.any(bar => bar.overlaps(box))
}

test "on a phone, choosing a move brings its explanation into view" with test_tabs {
  set_time_limit(2m)
  play(() => {
    tab = shipped_up_to_2_0().open_tab("/")
    tab.resize(390, 660)
    expect not is_in_view(tab, css(".findings"))
    for _ in 0..2 {
      tab.click("2.1 to 2.0: Safe")
      expect is_in_view(tab, css(".move-panel"))
    }

    for step in ["Releases", "2.1", "Can't read Notes, Tags, Settings, Sketches"] {
      tab.click(step)
    }

    expect is_in_view(tab, css(".move-panel"))
  })
}

test "on a wide screen, choosing a move leaves the page where it is" with test_tabs {
  set_time_limit(2m)
  play(() => {
    tab = shipped_up_to_2_0().open_tab("/")
    tab.resize(1280, 660)
    heading = tab.bounding_box(css("h1"))
    tab.click("2.1 to 2.0: Safe")
    expect tab.bounding_box(css("h1")) == heading
  })
}

test "a long name or version stays inside the move's panel and its card" with test_tabs {
  set_time_limit(2m)
  play(() => {
    ann = invited("ann")
    add_drafts(ann)
    add_release(ann, "0.9-nightly.202701081152179999")
    _ = ann.send(Server.kinds.add("AttachmentThumbnailCacheManifestDatabase", "", none))
    tab = ann.open_tab("/")
    tab.resize(1280, 800)
    expect not tab.overflows_horizontally(css(".move-panel"))
    expect not tab.overflows_horizontally(css(".current .card:first-child"))
  })
}

test "the longest names and versions make no screen wider than its window" with test_tabs {
  set_time_limit(5m)
  play(() => {
    manager = shipped_up_to_2_0()
    name = Name.of("W".repeat(40)) else panic("it's as long as a name may be")
    version: Version = "3.1-wwwwwwwwwwwwwwwwwwwwwwwwww"
    kind_id = manager.send(Server.kinds.add(name, "", none))
    manager.send(Server.formats.add(kind_id, name, ""))
    add_release(manager, version)
    declare(manager, version, name, name, [copy name])

    shipped: Version = "2.2-wwwwwwwwwwwwwwwwwwwwwwwwww"
    add_release(manager, shipped)
    approve(manager, shipped)
    accept(manager, propose(manager, "2.0 to {shipped}", name, name, []))
    _ = propose(manager, "1.0 to {shipped}", name, name, [copy name])
    withdraw(manager, shipped)

    pages = [copy version, shipped].map(it => "/releases/{release_of(manager, it).id}")
    tab = manager.open_tab("/")
    var too_wide = List<Text>()
    for width in [390, 1280] {
      tab.resize(width, 800)
      for address in pages
          + ["/", "/releases", "/attention", "/data", "/data/{kind_id}", "/history"] {
        tab.visit(address)
        if tab.overflows_horizontally(css("html")) { too_wide.push("{tab.title()} at {width}") }
      }
    }

    expect too_wide == []
  })
}
