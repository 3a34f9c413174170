// Approving a release, which freezes it.
import calls { Seen }
import server/backend { Tx }
import ../share/behind { Lag }
import ../share/register { Remark }
import ../share/review { Review }
import ./state { State }

// `seen` is of the draft as it would be with the `ticked` corrections. They're saved with the
// approval, or not at all.
export mutation approve(
  edit db: State,
  edit tx: Tx,
  id: Text,
  seen: Seen<Review>,
  note: Remark,
  ticked: List<Lag> = [],
) {
  claim if succeeds { db.has_approved_as_seen(old db, id, seen.value, ticked) }
  claim if succeeds { db.has_used_just(old db, id, ticked) }

  db.approve(edit tx, id, seen, note, ticked)
}
