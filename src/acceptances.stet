// Accepting a correction, after which it's what counts.
import calls { Seen }
import server/backend { Tx }
import ../share/effects { AcceptanceEffects }
import ./state { State }

export mutation accept(edit db: State, edit tx: Tx, id: Text, seen: Seen<AcceptanceEffects>) {
  claim if succeeds { db.has_accepted_as_seen(old db, id, seen.value) }

  db.accept(edit tx, id, seen)
}
