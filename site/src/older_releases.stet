// What would happen to a device that went back from one release to each older one, or came from it.
import fields
import extra/data_table
import ../../share/register { Kind, Register, Release }
import ../../share/safety
import ../../share/versions
import ./badges { StatusBadge }
import ./verdicts { VerdictIcon }

data Row { version: Text }

Row is fields.Fields

pub view OlderReleases(register: Register, release: Release) {
  var query = data_table.Query { page_size: 10 }
  live rows = register.releases
    .filter(other => versions.is_older(other.version, release.version))
    .map(other => Row { version: other.version })
  live columns = [
    data_table.column("version", "Release", sortable: false),
    data_table.column("status", "Status", cell_class: "card-top", has_data: false),
    data_table.column("back", "Rolling back to it", cell_class: "wrap", has_data: false),
    data_table.column("forward", "Upgrading from it", cell_class: "wrap", has_data: false),
  ]
  live table =
    data_table.table(@rows, row => row.version, @columns, @query, on.query: @query = value)

  <data_table.Table
    table={@table}
    label="Older releases"
    class="older"
    empty="This is the oldest release."
  >
    view cell(row, field) {
      older = register.with_version(row.version) else return
      match field {
        "version" => <a class="version" href="/releases/{older.id}">{older.version}</a>
        "status" => <StatusBadge register={register} release={older}/>
        "back" => <MoveLink kinds={register.kinds} start={release} destination={older}/>
        else => <MoveLink kinds={register.kinds} start={older} destination={release}/>
      }
    }
  </data_table.Table>
  if @table.page_count > 1 {
    <data_table.Footer table={@table} label="Pages of older releases"/>
  }
}

view MoveLink(kinds: List<Kind>, start: Release, destination: Release) {
  live verdict = safety.verdict(kinds, start, destination)

  <a class="move-link" href="/?from={start.version}&to={destination.version}">
    <span class="move move-{@verdict.name}"><VerdictIcon verdict={@verdict}/></span>
    {verdicts.summary(kinds, start, destination)}
  </a>
}
