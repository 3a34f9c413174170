// Listing the kinds of data that the app keeps.
import unicode
import server/backend { Tx }
import ../share/register { Kind, Name, Remark }
import ./state { State }

export mutation add(edit db: State, edit tx: Tx, name: Name, description: Remark) -> Text {
  editor = state.editor(tx)
  id = tx.new_id()
  db.save_kind(editor, id, Kind { id, name: trimmed(name), description })
  id
}

fn trimmed(name: Name) -> Name {
  Name.of(unicode.trim(name)) else panic("a name isn't all spaces")
}
