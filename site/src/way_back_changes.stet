// The ways back that a manager's decision would change.
import fields
import extra/data_table
import ../../share/effects { WayBackChange }
import ../../share/versions { Version }
import ./badges { WayBackBadge }

data Row { version: Version, was: Version?, now: Version? }

Row is fields.Fields

pub view WayBackChanges(changes: List<WayBackChange>) {
  live rows =
    changes.map(change => Row { version: change.version, was: change.was, now: change.now })
  live columns = [
    data_table.column("version", "Release", sortable: false, cell_class: "version"),
    data_table.column("was", "Now", sortable: false),
    data_table.column("now", "Afterward", sortable: false),
  ]

  // The manager has to see them all, so none is on a later page.
  live table = data_table.table(@rows, row => Text(row.version), @columns, data_table.Query {
    page_size: max(1, changes.size),
  })

  // The dialog starts here, since focusing a field would scroll past what they have to see.
  <h3 tabindex="-1" autofocus>
    if changes.is_empty() {
      "It changes no release's way back"
    } else {
      "It changes the way back of {changes.size.with_noun("release", "releases")}"
    }
  </h3>
  if not changes.is_empty() {
    <data_table.Table
      table={@table}
      label="Ways back that would change"
      class="effects changes"
      cards={false}
    >
      view cell(row, field) {
        match field {
          "was" => <WayBackBadge way_back={row.was}/>
          "now" => <WayBackBadge way_back={row.now}/>
          else => "{row.version}"
        }
      }
    </data_table.Table>
  }
}
