// Adding lines to the history, and learning from it who has done what.
part of state

// Every change to a kind, a release or a correction has to call this with its id.
pub fn State.record(edit self, editor: Editor, edit tx: Tx, subject_id: Str, text: Str) {
  event = Event { author_id: editor.id, author_name: @name_of(editor.id), at: tx.now, text }
  @history.insert((subject_id, tx.new_id()), event)
}

pub fn describe_edit(draft: Release, kind_name: Str, declaration: Declaration) -> Text {
  "set {kind_name} in {draft.version} to {declaration.in_words()}"
}

fn State.describe(self, proposed: Correction) -> Text {
  "correction of {proposed.subject(@kinds.all().values())}, to {proposed.declaration.in_words()}"
}

// Whether this account has ever added or changed the release. Each change is in the history, which
// is never rewritten, so this also knows of one that was undone or made in another role.
fn State.has_worked_on(self, user_id: Str, release_id: Text) -> Bool {
  claim result == (any key: (Text, Text) {
    key.0 == release_id and @history.row(key)?.author_id == user_id
  })

  @history.all().under(release_id).keys().any(key => @history.get(key)?.author_id == user_id)
}

// A kind's history begins with its listing.
fn State.has_listed(self, user_id: Str, kind_id: Text) -> Bool {
  claim result == (any key: (Text, Text) {
    key.0 == kind_id and @history.row(key)?.author_id == user_id and every other: (Text, Text) {
      if other.0 == kind_id and other < key { @history.row(other) is none }
    }
  })

  first = @history.all().under(kind_id).keys().first() else return false
  @history.get(first)?.author_id == user_id
}
