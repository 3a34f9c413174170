// What's waiting for someone: open corrections, and releases that have lost their way back.
import fields
import extra/data_table
import ../../share/correction { Correction }
import ../../share/register { Register }
import ../../src/overview
import ./correction_list { CorrectionList }
import ./layout { Shell }
import ./lost_ways_back { cause_of_loss, releases_that_lost_theirs }

view AttentionScreen() at "/attention" in Shell {
  live loaded = await Server.overview.get()
  live open = open_corrections(@loaded.register)

  <title>"Needs attention"</title>
  <hgroup>
    <h1>"Needs attention"</h1>
    <p>"What has come up about releases since they were approved."</p>
  </hgroup>
  <section>
    <h2>"Releases that have lost their way back"</h2>
    <LostTable register={@loaded.register}/>
  </section>
  <section>
    <h2>"Open corrections"</h2>
    if @open.is_empty() { <p class="muted">"No correction is open."</p> }
    <CorrectionList loaded={@loaded} shown={@open}/>
  </section>
}

fn open_corrections(register: Register) -> List<Correction> {
  register.corrections.filter(proposed => proposed.status is :open)
}

data Row { version: Text }

Row is fields.Fields

view LostTable(register: Register) {
  var query = data_table.Query { page_size: 10 }
  live rows = releases_that_lost_theirs(register).map(release => Row { version: release.version })
  live columns = [
    data_table.column("version", "Release", sortable: false),
    data_table.column(
      "cause",
      "The way back that it was approved with",
      cell_class: "wrap",
      has_data: false,
    ),
  ]
  live table =
    data_table.table(@rows, row => row.version, @columns, @query, on.query: @query = value)

  <data_table.Table
    table={@table}
    label="Releases that have lost their way back"
    class="lost"
    empty="No release has lost its way back."
  >
    view cell(row, field) {
      release = register.with_version(row.version) else return
      match field {
        "version" => <a class="row-link version" href="/releases/{release.id}">{release.version}</a>
        else => "{cause_of_loss(register, release)}"
      }
    }
  </data_table.Table>
  if @table.page_count > 1 {
    <data_table.Footer table={@table} label="Pages of releases"/>
  }
}

// Leads from the grid to this screen.
pub view AttentionLinks(register: Register) {
  live lost_count = releases_that_lost_theirs(register).size
  live open_count = open_corrections(register).size

  if @lost_count + @open_count > 0 {
    <div class="attention">
      if @lost_count > 0 {
        <a class="alert danger" href="/attention">
          {@lost_count.with_noun(
            "release has lost its way back",
            "releases have lost their way back",
          )}
        </a>
      }
      if @open_count > 0 {
        <a class="alert warning" href="/attention">
          {@open_count.with_noun("open correction", "open corrections")}
        </a>
      }
    </div>
  }
}
