// What a manager sees before they accept a correction.
import calls
import fields
import extra/data_table
import widgets/toasts
import ../../share/correction { Correction }
import ../../share/effects { AcceptanceEffects, CoveredRelease }
import ../../share/register { Kind, Register }
import ../../src/acceptances
import ../../src/overview { Overview }
import ./correction_list { Proposal }
import ./declaration_table { ReadsCell, WritesCell }
import ./forms { FormButtons, FormDialog, FormRefusal }
import ./way_back_changes { WayBackChanges }

pub view AcceptanceDialog(loaded: Overview, proposed: Correction, on.close) {
  live kinds = loaded.register.kinds

  <FormDialog title="Accept the correction of {proposed.subject(@kinds)}?" on.close={on.close()}>
    <Proposal
      proposed={proposed}
      names={loaded.names}
      writes_label="Proposed writes"
      reads_label="Proposed reads"
    />
    if proposed.status is :open
        and @kinds.first_where(it => it.id == proposed.kind_id) is some(kind) {
      <AcceptanceForm
        register={loaded.register}
        proposed={proposed}
        kind={kind}
        on.close={on.close()}
      />
    } else {
      <FormRefusal text={proposed.already_closed()} on.close={on.close()}/>
    }
  </FormDialog>
}

view AcceptanceForm(register: Register, proposed: Correction, kind: Kind, on.close) {
  live shown = AcceptanceEffects.foreseen(register, proposed, kind)
  live decision = calls.deciding_on(@shown)

  fn submit() {
    await Server.acceptances.accept(proposed.id, @decision.seen)
    toasts.show("The correction is accepted, and counts from now on.", kind: :success)
    await on.close()
  }

  <WayBackChanges changes={@shown.changes}/>
  <h3>"What counts now for {@shown.kind_name}"</h3>
  <CoveredReleases covered={@shown.covered}/>
  <form on.submit={await submit()}>
    <p class="muted">
      "What was frozen stays on record. Only another correction can undo this one."
    </p>
    <FormButtons submit="Accept it" on.close={on.close()}/>
  </form>
}

data Row { position: Int, version: Text }

Row is fields.Fields

view CoveredReleases(covered: List<CoveredRelease>) {
  live rows = List.filled_by(covered.size, i => Row { position: i, version: covered[i].version })
  live columns = [
    data_table.column("version", "Release", sortable: false, cell_class: "version"),
    data_table.column("writes", "Writes", has_data: false),
    data_table.column("reads", "Reads", cell_class: "wrap", has_data: false),
  ]
  live table = data_table.table(@rows, row => row.version, @columns, data_table.Query {
    page_size: max(1, covered.size),
  })

  <data_table.Table
    table={@table}
    label="Releases that it covers"
    class="effects covered"
    cards={false}
  >
    view cell(row, field) {
      release = covered.get(row.position) else return
      match field {
        "writes" => <WritesCell writes={release.declaration.writes}/>
        "reads" => <ReadsCell declaration={release.declaration}/>
        else => "{row.version}"
      }
    }
  </data_table.Table>
}
