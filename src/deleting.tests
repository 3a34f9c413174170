// Whatever is deleted, the person has seen all that goes with it.
import calls { Edit }
import test_tabs
import server/scenarios { TestClient, wait }
import ../share/details { KindDetails }
import ../share/register { Declaration }
import ./formats
import ./kinds
import ./main { play }
import ./releases
import ./sample { declaring, edit_details, kind_of, register_of }
import ./team { invited }

with scenarios

table Deletion | button: Str        | confirmation: Str {
  draft        | "Delete draft"     | "Delete"
  kind         | "Remove this kind" | "Remove"
  format       | "Remove svg"       | "Remove"
}

type Work = summary | declaration | kind_description | new_format | format_description

// Each deletion, with each piece of work that would go with it.
const losses: List<(Deletion, Work)> = [
  (:draft, :summary),
  (:draft, :declaration),
  (:kind, :kind_description),
  (:kind, :new_format),
  (:kind, :format_description),
  (:format, :format_description),
]

fn save(member: TestClient, work: Work) {
  kind_id = kind_of(member, "Ink").id
  match work {
    :summary => edit_details(member, "1.0", summary: "New")
    :declaration =>
      _ = member.send(declaring(member, "1.0", "Ink", Declaration { writes: :nothing }))
    :kind_description => {
      was = KindDetails { name: "Ink", description: "" }
      change = Edit.of(was, KindDetails { ..was, description: "New" })
      _ = member.send(Server.kinds.update(kind_id, change))
    }
    :new_format => member.send(Server.formats.add(kind_id, "png", ""))
    :format_description =>
      _ = member.send(Server.formats.describe(kind_id, "svg", Edit.of("", "New")))
  }
}

test "no deletion takes work that was saved after its button was pressed" with test_tabs {
  set_time_limit(5m)
  play(() => {
    (ann, bo, (deletion, work)) = (invited("ann"), invited("bo"), losses[each(0..losses.size)])
    kind_id = ann.send(Server.kinds.add("Ink", "", none))
    ann.send(Server.formats.add(kind_id, "svg", ""))
    release_id = ann.send(Server.releases.add("1.0", "", none))

    tab = ann.open_tab(
      if deletion is :draft { "/releases/{release_id}" } else { "/data/{kind_id}" }
    )
    tab.click(deletion.button)

    // The page can only stop a press if it has had the change. Otherwise the server has to.
    tab.set_network(each(:ok, :offline))
    save(bo, work)
    saved = register_of(bo)
    wait(15s)
    tab.click(deletion.confirmation)
    tab.set_network(:ok)
    wait(45s)
    expect register_of(bo) == saved and tab.screen().contains("changed since")
  })
}
