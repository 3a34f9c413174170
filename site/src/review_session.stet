// When a press of Approve is refused because the draft has changed since the approver saw it.
//
// The server refuses a review that's out of date. But the page follows other people's changes, so
// its review can be up to date though the approver never noticed. Two checks here each refuse one
// press for that, and neither would be enough alone:
//
// 1. Has the draft changed since the dialog opened? This compares it with a snapshot from then.
// 2. Did someone else change it before that, while its page was open? `calls.deciding_on` answers
//    this, since it can tell the approver's own edits from other people's.
//
// `deciding_on` can't do the first as well. It lets a change pass if that comes with a new button,
// or with the answer to a save. It's given the snapshot, so that no change is refused by both. If
// there were changes both before and after the dialog opened, that takes two presses.
import calls
import ../../share/behind { Lag, caught_up, lags_of }
import ../../share/refusals
import ../../share/register { Register, Release, Remark }
import ../../share/review { Review }
import ../../src/approvals
import ../../src/overview

pub helper review_session(register: Register, release: Release, chosen: List<Lag>) {
  pub var is_open = false

  // The register as it was when they opened the dialog, or were last told to look again.
  var snapshot: Register? = none

  live has_changed_since_opening =
    @snapshot is some(earlier) and review_in(earlier, release, []) != Review.of(register, release)

  live before_opening = calls.deciding_on(review_in(@snapshot else register, release, chosen))

  pub fn open() {
    @is_open = true
    if @snapshot is none { @snapshot = register }
  }

  // A change that they haven't been told of keeps the snapshot, so reopening doesn't get past it.
  pub fn close() {
    @is_open = false
    if not @has_changed_since_opening { @snapshot = none }
  }

  // Sends the approval, unless one of the two checks refuses it.
  pub fn send(note: Remark, ticked: List<Lag>) {
    if @has_changed_since_opening {
      @snapshot = register
      fail calls.invalid(refusals.out_of_date)
    }

    await Server.approvals.approve(release.id, @before_opening.seen, note, ticked) catch e {
      // This tells them of a change that the page may not have yet, which mustn't stop them again.
      if e.code == "changed_elsewhere" {
        latest = await Server.overview.get() catch _ { fail e }
        if @is_open { @snapshot = latest.register }
      }

      fail e
    }
  }
}

// The draft's review in that register, with those of the chosen corrections that it's behind on. If
// it has been deleted there, its page is about to go.
fn review_in(register: Register, shown: Release, chosen: [Lag]) -> Review {
  draft = register.releases.first_where(it => it.id == shown.id) else copy shown
  Review.of(register, caught_up(draft, lags_of(register, draft).filter(lag => chosen.has(lag))))
}
