// The formats of one kind of data, and the forms that change them.
import calls
import editing { Draft }
import fields
import icons { Icon }
import extra/data_table
import widgets/dialog
import ../../share/register { Format, Kind, Name, Register, Remark }
import ../../src/formats
import ./forms { Field, FormButtons, FormDialog }
import ./version_ranges { version_ranges }

data Row { name: Name, description: Remark, writers: Text, readers: Text, is_named: Bool }

Row is fields.Fields

pub view FormatTable(kind: Kind, register: Register, may_edit: Bool) {
  live releases = register.releases
  live rows = kind.formats.map(format => Row {
    name: format.name,
    description: format.description,
    writers: version_ranges(@releases, it => it.declaration(kind).writes == :format(format.name)),
    readers: version_ranges(@releases, it => it.declaration(kind).reads.has(format.name)),
    is_named: is_named(register, kind, format.name),
  })

  live columns = [
    data_table.column("name", "Format", sortable: false),
    data_table.column("description", "Description", sortable: false, cell_class: "wrap"),
    data_table.column("writers", "Written by", sortable: false, cell_class: "wrap"),
    data_table.column("readers", "Read by", sortable: false, cell_class: "wrap"),
    data_table.actions_column("Actions", width: 96),
  ]
  live table = data_table.table(@rows, row => Text(row.name), @columns)

  <data_table.Table table={@table} label="Formats" empty="No formats yet.">
    view cell(row, field) {
      match field {
        "name" => <code>{row.name}</code>
        "actions" => if may_edit { <FormatButtons kind_id={kind.id} format={row}/> }
        else => "{@table.cell_text(row, field)}"
      }
    }
  </data_table.Table>
  if @table.page_count > 1 { <data_table.Footer table={@table}/> }
}

// Whether it has to stay listed. What was frozen, and a correction that's open or superseded, can
// name a format that no release counts as using.
fn is_named(register: Register, kind: Kind, name: Name) -> Bool {
  register.releases.any(it => register.frozen_declaration(it, kind).names(name))
    or register.corrections.any(
      it => it.kind_id == kind.id and it.is_standing() and it.declaration.names(name)
    )
}

view FormatButtons(kind_id: Text, format: Row) {
  live decision = calls.deciding_on(Format { name: format.name, description: format.description })
  var is_editing = false

  action remove() {
    skip if running

    if await dialog.confirm("Remove {format.name}?", accept: "Remove", is_destructive: true) {
      await Server.formats.remove(kind_id, @decision.seen)
    }
  }

  <button
    class="ghost icon small"
    aria-label="Describe {format.name}"
    data-tip="Edit the description"
    on.click={@is_editing = true}
  >
    <Icon name={icons.pencil}/>
  </button>
  if not format.is_named {
    <button
      class="ghost icon small"
      aria-label="Remove {format.name}"
      data-tip="Remove this format"
      on.click={remove()}
    >
      <Icon name={icons.trash_2}/>
    </button>
  }
  if @is_editing {
    <FormatDialog kind_id={kind_id} format={format} on.close={@is_editing = false}/>
  }
}

view FormatDialog(kind_id: Text, format: Row, on.close) {
  var draft = Draft.of(format.description)

  <FormDialog title="Format {format.name}" on.close={on.close()}>
    <form
      edits={edit @draft}
      key={format.name}
      on.submit={
        await Server.formats.describe(kind_id, format.name, form)
        on.close()
      }
    >
      <label>"Description" <textarea value={edit @draft}></textarea></label>
      <FormButtons submit="Save" on.close={on.close()}/>
    </form>
  </FormDialog>
}

pub view NewFormatForm(kind_id: Text) {
  <form
    class="inline-form"
    on.submit={
      await Server.formats.add(kind_id, form)
      form.reset()
    }
  >
    <Field label="New format" name="name" placeholder="markdown-v2" required autocomplete="off"/>
    <Field
      label="What's different about it"
      name="description"
      placeholder="Optional"
      autocomplete="off"
    />
    <button class="primary">"Add format"</button>
  </form>
}
