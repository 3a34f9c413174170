// Who changed what in the register, with the newest change first.
import server/backend { User }
import ./state { Event, State }

// `author` is their name at the time, and `author_now` is their present one.
pub data Entry { key id: Text, author: Text, author_now: Text, at: Moment, text: Text }

// `next` is what to pass as `before` for the following page, if there is one.
pub data Page { entries: List<Entry>, next: Text? }

const page_size = 25
const latest_count = 10

export query list(user: User, db: State, before: Text?) -> Page {
  page = db.history_for(user)
    .all_by(it => it.order)
    .reversed()
    .page(before else "", page_size, (key, event) => entry(db, key.1, event))
  Page { entries: page.items, next: page.next }
}

// The latest changes to one release or one kind of data, and to its corrections.
export query latest(user: User, db: State, subject_id: Text) -> List<Entry> {
  var entries = List<Entry>()
  for id in [copy subject_id] + db.corrections_about(user, subject_id) {
    entries += db.history_for(user)
      .all()
      .under(id)
      .reversed()
      .limit(latest_count)
      .map(row => entry(db, row.key().1, row.value()))
  }

  entries.sort_by(it => copy it.id)
  entries.reverse()
  entries.truncate(latest_count)
  entries
}

fn entry(db: State, id: Str, event: Event) -> Entry {
  Entry {
    id,
    author: event.author_name,
    author_now: db.name_of(event.author_id),
    at: event.at,
    text: event.text,
  }
}
