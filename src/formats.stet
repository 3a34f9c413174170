// Listing the formats that a kind of data can be stored in. Declarations choose from these, so that
// a typing mistake can't make two formats of one.
import calls { Edit, Seen }
import server/backend { Tx }
import ../share/register { Format, Kind, Name, Remark, trimmed }
import ./names
import ./state { State }

export mutation add(edit db: State, edit tx: Tx, kind_id: Text, name: Name, description: Remark) {
  editor = state.editor(tx)
  var kind = db.kind(editor, kind_id)
  names.check_is_distinct(name, kind.formats.map(format => Text(format.name)))
  kind.formats.push(Format { name: trimmed(name), description })
  db.save_kind(editor, kind_id, kind)
  db.record(editor, edit tx, kind_id, "added the format {trimmed(name)} to {kind.name}")
}

export mutation describe(
  edit db: State,
  edit tx: Tx,
  kind_id: Text,
  name: Name,
  change: Edit<Remark>,
) -> Remark {
  editor = state.editor(tx)
  var kind = db.kind(editor, kind_id)
  position = position_of(kind, name)
  description = change.over(kind.formats[position].description)
  if description == kind.formats[position].description { return description }

  kind.formats[position].description = description
  db.save_kind(editor, kind_id, kind)
  db.record(editor, edit tx, kind_id, "described the format {name} of {kind.name}")
  description
}

export mutation remove(edit db: State, edit tx: Tx, kind_id: Text, seen: Seen<Format>) {
  editor = state.editor(tx)
  var kind = db.kind(editor, kind_id)
  format = kind.formats.remove(position_of(kind, seen.value.name))
  seen.check_unchanged(format)
  db.save_kind(editor, kind_id, kind)
  db.record(editor, edit tx, kind_id, "removed the format {format.name} from {kind.name}")
}

fn position_of(kind: Kind, name: Str) -> Int {
  kind.formats.find_where(it => it.name == name)
    else fail calls.not_found("{name} has been removed.")
}
