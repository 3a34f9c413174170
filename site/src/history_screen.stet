// Who changed what in the register.
import avatar { Avatar }
import widgets/relative_time { RelativeTime }
import ../../src/history { Entry }
import ./layout { Shell }
import ./signatures { name_change }

view HistoryScreen(before: Text? = none) at "/history" in Shell {
  live page = await Server.history.list(before)

  <title>"History"</title>
  <hgroup>
    <h1>"History"</h1>
    <p>"Every change to the register. Nobody can edit this list."</p>
  </hgroup>
  if @page.entries.is_empty() { <p class="empty">"Nothing has happened yet."</p> }
  <Entries entries={@page.entries}/>
  <nav class="row" aria-label="Pages of the history">
    if before is not none { <a href="/history">"Newest changes"</a> }
    if @page.next is some(next) {
      <a href="/history?before={next}" class="end">"Older changes"</a>
    }
  </nav>
}

pub view LatestChanges(subject_id: Text) {
  live entries = Server.history.latest(subject_id)

  <section>
    <h2>"Latest changes"</h2>
    <Entries entries={@entries else []}/>
  </section>
}

view Entries(entries: List<Entry>) {
  <ul class="list history">
    for entry in entries {
      <li>
        <Avatar name={entry.author}/>
        <p>
          <strong>{entry.author}</strong>
          "{name_change(entry.author, entry.author_now)} {entry.text}"
        </p>
        <RelativeTime class="muted" at={entry.at} is_past={true}/>
      </li>
    }
  </ul>
}
