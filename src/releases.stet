// Adding, editing and deleting drafts.
import calls { Edit, Seen }
import server/backend { Tx }
import ../share/register { Declaration, Release, Remark }
import ../share/versions { Version }
import ./state { State }

pub data Details { version: Version, summary: Remark }

// All that would be lost if a draft were deleted.
pub data Contents { details: Details, declarations: Map<Text, Declaration> }

fn details_of(release: Release) -> Details {
  Details { version: release.version, summary: release.summary }
}

// The draft starts with the declarations of the release whose id is `copy_of`, or else blank.
export mutation add(
  edit db: State,
  edit tx: Tx,
  version: Version,
  summary: Remark,
  copy_of: Text?,
) -> Text {
  editor = state.editor(tx)
  id = tx.new_id()
  var draft = Release { id, version, summary }
  if copy_of is some(other_id) {
    draft.declarations = db.release(editor, other_id).declarations
  }

  db.add_draft(editor, id, draft)
  id
}

export mutation update(edit db: State, edit tx: Tx, id: Text, change: Edit<Details>) -> Details {
  editor = state.editor(tx)
  draft = db.draft(editor, id)
  details = change.over(details_of(draft))
  db.save_draft(editor, id, Release { ..draft, version: details.version, summary: details.summary })
  details
}

export mutation delete(edit db: State, edit tx: Tx, id: Text, seen: Seen<Contents>) {
  editor = state.editor(tx)
  draft = db.draft(editor, id)
  seen.check_unchanged(Contents { details: details_of(draft), declarations: draft.declarations })
  db.remove_draft(editor, id)
}
