// Listing the kinds of data that the app keeps.
import calls { Edit, Seen }
import server/backend { Tx }
import ../share/details { KindContents, KindDetails }
import ../share/register { Format, Kind, Name, Remark, trimmed }
import ../share/versions { Version }
import ./state { State }

export mutation add(
  edit db: State,
  edit tx: Tx,
  name: Name,
  description: Remark,
  since: Version?,
) -> Text {
  editor = state.editor(tx)
  id = tx.new_id()
  db.add_kind(editor, id, Kind { id, name: trimmed(name), description, since })
  first_kept = if since is some(version) { ", first kept by {version}" } else { "" }
  db.record(editor, edit tx, id, "listed {trimmed(name)} as a kind of data{first_kept}")
  id
}

export mutation update(
  edit db: State,
  edit tx: Tx,
  id: Text,
  change: Edit<KindDetails>,
) -> KindDetails {
  editor = state.editor(tx)
  kind = db.kind(editor, id)
  details = change.over(KindDetails.of(kind))
  edited = Kind { ..kind, name: trimmed(details.name), description: details.description }
  if edited == kind { return KindDetails.of(kind) }

  db.save_kind(editor, id, edited)
  text = if edited.name == kind.name {
    "changed the description of {kind.name}"
  } else if edited.description == kind.description {
    "renamed {kind.name} to {edited.name}"
  } else {
    "renamed {kind.name} to {edited.name}, and changed its description"
  }

  db.record(editor, edit tx, id, text)
  KindDetails.of(edited)
}

export mutation remove(edit db: State, edit tx: Tx, id: Text, seen: Seen<KindContents>) {
  editor = state.editor(tx)
  kind = db.kind(editor, id)
  seen.check_unchanged(KindContents.of(kind))
  db.remove_kind(editor, id)
  db.record(editor, edit tx, id, "removed {kind.name} from the kinds of data")
}
