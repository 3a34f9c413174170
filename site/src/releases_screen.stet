// Every release, with the newest first.
import fields
import icons { Icon }
import extra/data_table
import ../../share/register { Register }
import ../../share/review
import ../../src/overview
import ./badges { StatusBadge, WayBackBadge, status_of }
import ./layout { Shell }
import ./release_forms { NewReleaseDialog }
import ./signatures { approver_of }

data Row { id: Text, version: Text, summary: Text, status: Text, approver: Text }

Row is fields.Fields

view ReleasesScreen() at "/releases" in Shell {
  live loaded = await Server.overview.get()
  var is_adding = false

  <title>"Releases"</title>
  <header>
    <hgroup>
      <h1>"Releases"</h1>
      <p>"Each starts as a draft, and is frozen once it's approved."</p>
    </hgroup>
    if @loaded.may.edit_register {
      <button class="primary" on.click={@is_adding = true}>
        <Icon name={icons.plus}/>"Add a release"
      </button>
    }
  </header>
  <ReleaseTable register={@loaded.register} names={@loaded.names}/>
  if @is_adding {
    <NewReleaseDialog others={@loaded.register.releases} on.close={@is_adding = false}/>
  }
}

view ReleaseTable(register: Register, names: Map<Text, Text>) {
  live rows = register.releases.map(release => Row {
    id: release.id,
    version: release.version,
    summary: release.summary,
    status: status_of(register, release),
    approver: release.approval.map(approval => approver_of(approval, names)) else "",
  })

  live columns = [
    data_table.column("version", "Version", sortable: false),
    data_table.column("summary", "Summary", sortable: false, cell_class: "wrap"),
    data_table.column("status", "Status", filter: true, cell_class: "card-top"),
    data_table.column("way_back", "Way back", has_data: false),
    data_table.column("approver", "Approved by"),
  ]
  live table = data_table.table(@rows, row => row.id, @columns)

  <data_table.DataTable table={@table} label="Releases" empty="No releases yet.">
    view cell(row, field) {
      release = register.with_version(row.version) else return
      match field {
        "version" => <a class="row-link version" href="/releases/{row.id}">{row.version}</a>
        "status" => <StatusBadge register={register} release={release}/>
        "way_back" => <WayBackBadge way_back={review.way_back(register, release)}/>
        else => "{@table.cell_text(row, field)}"
      }
    }
  </data_table.DataTable>
}
