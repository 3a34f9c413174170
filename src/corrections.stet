// Proposing a correction, and closing one without accepting it.
import server/backend { Tx }
import ../share/register { Declaration, Reason }
import ./declarations
import ./state { State }

// For one release, pass its id as both ends. Returns the correction's id.
export mutation propose(
  edit db: State,
  edit tx: Tx,
  first_id: Text,
  last_id: Text,
  kind_id: Text,
  declaration: Declaration,
  reason: Reason,
) -> Text {
  editor = state.editor(tx)
  (first, last) = (db.release(editor, first_id), db.release(editor, last_id))
  listed = declarations.checked(db.kind(editor, kind_id), declaration)
  db.propose(editor, edit tx, first, last, kind_id, listed, reason)
}

export mutation reject(edit db: State, edit tx: Tx, id: Text, reason: Reason) {
  db.reject(edit tx, id, reason)
}

export mutation take_back(edit db: State, edit tx: Tx, id: Text) { db.take_back(edit tx, id) }
