// Adding, editing and deleting drafts.
import calls { Edit, Seen }
import server/backend { Tx }
import ../share/details { ReleaseContents, ReleaseDetails }
import ../share/register { Declaration, Release, Remark }
import ../share/versions { Version }
import ./state { State }

// The draft starts with what the release whose id is `copy_of` counts as saying, or else blank.
export mutation add(
  edit db: State,
  edit tx: Tx,
  version: Version,
  summary: Remark,
  copy_of: Text?,
) -> Text {
  editor = state.editor(tx)
  id = tx.new_id()
  var draft = Release { id, version, summary }, text = "added release {version}"
  if copy_of is some(other_id) {
    original = db.release(editor, other_id)
    draft.declarations = original.declarations
    text += ", as a copy of {original.version}"
  }

  db.add_draft(editor, id, draft)
  db.record(editor, edit tx, id, text)
  id
}

export mutation update(
  edit db: State,
  edit tx: Tx,
  id: Text,
  change: Edit<ReleaseDetails>,
) -> ReleaseDetails {
  editor = state.editor(tx)
  draft = db.draft(editor, id)
  details = change.over(ReleaseDetails.of(draft))
  if details == ReleaseDetails.of(draft) { return details }

  db.save_draft(editor, id, Release { ..draft, version: details.version, summary: details.summary })
  text = if details.version == draft.version {
    "changed the summary of {draft.version}"
  } else if details.summary == draft.summary {
    "renumbered {draft.version} as {details.version}"
  } else {
    "renumbered {draft.version} as {details.version}, and changed its summary"
  }

  db.record(editor, edit tx, id, text)
  details
}

export mutation delete(edit db: State, edit tx: Tx, id: Text, seen: Seen<ReleaseContents>) {
  editor = state.editor(tx)
  draft = db.draft(editor, id)
  seen.check_unchanged(ReleaseContents.of(draft))
  db.remove_draft(editor, id)
  db.record(editor, edit tx, id, "deleted the draft {draft.version}")
}
