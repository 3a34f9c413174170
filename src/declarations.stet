// Recording what a draft writes and reads.
import calls { Edit, Seen }
import server/backend { Tx }
import ../share/behind { Lag }
import ../share/register { Declaration, Kind, Name }
import ./state { State }

// Each kind is saved by itself, so that two people can fill in one release at the same time.
export mutation set(
  edit db: State,
  edit tx: Tx,
  release_id: Text,
  kind_id: Text,
  change: Edit<Declaration>,
) -> Declaration {
  claim if succeeds {
    if (old db).says(release_id, kind_id, result) {
      identical(db, old db)
    } else {
      db.stores_no_silence(release_id, kind_id)
    }
  }

  claim if succeeds { db.differs_only_in_declaration(old db, release_id, kind_id) }

  editor = state.editor(tx)
  var draft = db.draft(editor, release_id)
  kind = db.kind(editor, kind_id)
  declaration = checked(kind, change.over(draft.declaration(kind)))
  if declaration == draft.declaration(kind) { return declaration }

  draft.declare(kind_id, declaration, draft.is_silence(kind, declaration))
  db.save_draft(editor, release_id, draft)
  db.record(editor, edit tx, release_id, state.describe_edit(draft, kind.name, declaration))
  declaration
}

// Saves what a warning showed, for a kind on which the draft is behind.
export mutation use_correction(edit db: State, edit tx: Tx, release_id: Text, seen: Seen<Lag>) {
  claim if succeeds { db.has_used_just(old db, release_id, [seen.value]) }

  db.use_correction(state.editor(tx), edit tx, release_id, seen.value)
}

// Refuses a format that isn't listed, and gives each one that's read once, in the kind's order.
pub fn checked(kind: Kind, declaration: Declaration) -> Declaration {
  claim succeeds == kind.lists_all_of(declaration)
  claim if succeeds {
    result.writes == declaration.writes
      and every name: Name { result.reads.has(name) == declaration.reads.has(name) }
  }

  if kind.unlisted_format(declaration) is some(name) {
    fail calls.invalid("{name} isn't a format of {kind.name}. It may have just been removed.")
  }

  Declaration {
    ..declaration,
    reads: kind.format_names().filter(name => declaration.reads.has(name)),
  }
}
