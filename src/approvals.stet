// Approving a release, which freezes it.
import calls { Seen }
import server/backend { Tx }
import ../share/register { Remark }
import ../share/review { Review }
import ./state { State }

export mutation approve(edit db: State, edit tx: Tx, id: Text, seen: Seen<Review>, note: Remark) {
  claim if succeeds { (old db).is_as_reviewed(id, seen.value) }

  db.approve(edit tx, id, seen, note)
}
