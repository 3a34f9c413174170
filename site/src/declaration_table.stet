// What one release writes and reads, for each kind of data.
import fields
import extra/data_table
import ../../share/register { Declaration, Kind, Register, Release, Writes }
import ./declaration_form { DeclarationDialog }
import ./format_names { FormatNames }
import ./proposal_form { ProposalDialog }

data Row { kind_id: Text, name: Text }

Row is fields.Fields

pub view DeclarationTable(register: Register, release: Release, may_edit: Bool) {
  live rows = register.kinds.map(kind => Row { kind_id: kind.id, name: kind.name })
  live columns = [
    data_table.column("name", "Data", sortable: false),
    data_table.column("writes", "Writes", has_data: false),
    data_table.column("reads", "Reads", cell_class: "wrap", has_data: false),
    data_table.actions_column("Actions", width: 120),
  ]
  live table = data_table.table(@rows, row => row.kind_id, @columns)

  <data_table.Table
    table={@table}
    label="Declarations"
    class="declarations"
    empty="No kinds of data are listed yet."
  >
    view cell(row, field) {
      kind = register.kinds.first_where(it => it.id == row.kind_id) else return
      (counts, frozen) = (release.declaration(kind), register.frozen_declaration(release, kind))
      match field {
        "name" => <a href="/data/{kind.id}">{kind.name}</a>
        "writes" => <div>
          <WritesCell writes={counts.writes}/>
          if frozen.writes != counts.writes {
            " " <small class="frozen">"Frozen as " <WritesCell writes={frozen.writes}/></small>
          }
        </div>
        "reads" => <div>
          <ReadsCell declaration={counts}/>
          if frozen.reads != counts.reads or frozen.has_blank_reads() != counts.has_blank_reads() {
            " " <small class="frozen">"Frozen as " <ReadsCell declaration={frozen}/></small>
          }
        </div>
        else => if may_edit {
          <EditButton release={release} kind={kind}/>
          if release.is_approved() {
            <CorrectButton register={register} release={release} kind={kind}/>
          }
        }
      }
    }
  </data_table.Table>
  if @table.page_count > 1 {
    <data_table.Footer table={@table} label="Pages of declarations"/>
  }
}

pub view WritesCell(writes: Writes) {
  match writes {
    :blank => <span class="badge warning">"Blank"</span>
    :nothing => <span class="muted">"Nothing"</span>
    :format(name) => <code>{name}</code>
  }
}

pub view ReadsCell(declaration: Declaration) {
  if declaration.has_blank_reads() {
    <span class="badge warning">"Blank"</span>
  } else if declaration.reads.is_empty() {
    <span class="muted">"Nothing"</span>
  } else {
    <FormatNames names={declaration.reads}/>
    if declaration.writes is :format(name) and not declaration.reads.has(name) {
      " " <span class="badge danger">"Not what it writes"</span>
    }
  }
}

view EditButton(release: Release, kind: Kind) {
  var is_editing = false

  // An open form outlasts the button, so that it can say what became of the change.
  if not release.is_approved() {
    <button class="small" aria-label="Edit {kind.name}" on.click={@is_editing = true}>
      "Edit"
    </button>
  }
  if @is_editing {
    <DeclarationDialog release={release} kind={kind} on.close={@is_editing = false}/>
  }
}

view CorrectButton(register: Register, release: Release, kind: Kind) {
  var is_proposing = false

  <button class="small" aria-label="Correct {kind.name}" on.click={@is_proposing = true}>
    "Correct this"
  </button>
  if @is_proposing {
    <ProposalDialog
      register={register}
      release={release}
      kind={kind}
      on.close={@is_proposing = false}
    />
  }
}
