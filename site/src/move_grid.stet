// The grid, which has a row for each release that a device may start on, and a column for each that
// it may move to.
import fields
import extra/data_table
import ../../share/register { Kind, Register, Release }
import ../../share/safety
import ../../share/versions
import ./badges { status_of }
import ./verdicts { VerdictIcon }

// A move, by its releases' versions.
pub data Move { from: Text, to: Text }

data Row { version: Text }

Row is fields.Fields

pub view MoveGrid(register: Register, releases: List<Release>, chosen: Move, on.choose: Move) {
  live rows = releases.map(release => Row { version: release.version })
  live columns = [data_table.column("version", "From ↓ To →", sortable: false)]
    + releases.map(release => data_table.column(release.id, release.version, has_data: false))
  live table = data_table.table(@rows, row => row.version, @columns, data_table.Query {
    page_size: max(1, releases.size),
  })

  <data_table.Table
    table={@table}
    label="Moves between releases"
    class="move-grid pin-first"
    cards={false}
  >
    view header(index, column) {
      if releases.first_where(it => it.id == column.field) is some(destination) {
        <th scope="col">
          {destination.version} <Marks register={register} release={destination}/>
        </th>
      } else {
        <data_table.Header table={@table} index={index} column={column}/>
      }
    }
    view cell(row, field) {
      start = releases.first_where(it => it.version == row.version) else return
      if releases.first_where(it => it.id == field) is some(destination) {
        move = Move { from: start.version, to: destination.version }
        if start.id == destination.id {
          <span class="no-move"><span class="sr-only">"Same release"</span></span>
        } else {
          <MoveCell
            kinds={register.kinds}
            start={start}
            destination={destination}
            aria-pressed={move == chosen}
            on.click={on.choose(move)}
          />
        }
      } else {
        <a class="version" href="/releases/{start.id}">{start.version}</a>
        if not register.is_withdrawn(start) { " " <small>{status_of(register, start)}</small> }
        <Marks register={register} release={start}/>
      }
    }
  </data_table.Table>
}

// What has been learned about a release since its approval.
view Marks(register: Register, release: Release) {
  if register.is_withdrawn(release) { " " <small class="withdrawn">"Withdrawn"</small> }
  if register.is_corrected(release) { " " <small class="corrected">"Corrected"</small> }
}

view MoveCell(kinds: List<Kind>, start: Release, destination: Release, ...button) {
  live verdict = safety.verdict(kinds, start, destination)
  live names = safety.kinds_with(@verdict, kinds, start, destination)
  live label =
    "{start.version} to {destination.version}: {verdicts.summary(kinds, start, destination)}"

  <button
    class="plain move move-{@verdict.name}"
    class.upgrade={versions.is_older(start.version, destination.version)}
    aria-label={@label}
    data-tip={@label}
    ...
  >
    <VerdictIcon verdict={@verdict}/>
    if @verdict is not :safe and @names.first() is some(first) {
      <span class="culprits">
        <span>{first}</span>
        if @names.size > 1 { <b>" +{@names.size - 1}"</b> }
      </span>
    }
  </button>
}

pub view Legend() {
  <ul class="legend" aria-label="Key to the grid">
    <li><span class="move move-safe"><VerdictIcon verdict={:safe}/></span>"Safe rollback"</li>
    <li>
      <span class="move move-safe upgrade"><VerdictIcon verdict={:safe}/></span>"Safe upgrade"
    </li>
    <li>
      <span class="move move-unreadable"><VerdictIcon verdict={:unreadable}/></span>
      "Data becomes unreadable"
    </li>
    <li><span class="move move-blank"><VerdictIcon verdict={:blank}/></span>"Blank, so unsafe"</li>
  </ul>
}
