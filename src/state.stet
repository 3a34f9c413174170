// What the server saves. access.stet says what each role may see and do, and rules.stet has what
// every change must follow. Each other part makes one sort of change, and ends with its specs.
part access
part approving
part correcting
part deciding
part drafting
part listing
part recording
part rules
part using_corrections

import calls { Seen }
import unicode
import server/backend { User }
import server/members
import server/saved_state { Tx }
import server/store
import ../share/behind { Lag, caught_up, lags_of }
import ../share/register {
  Approval, Declaration, Kind, Reason, Register, Release, Remark, Signature, WithdrawalAction,
  WithdrawalStep, is_newest_first, newest_first,
}
import ../share/correction {
  Acceptance, Correction, Rejection, all_corrected, approved_between, corrected,
  frozen_declarations,
}
import ../share/effects { AcceptanceEffects, WithdrawalEffects }
import ../share/refusals
import ../share/review { Review }
import ../share/safety
import ../share/versions { Version }
import ./names { check_is_distinct, look_alike }
import ./roles { Role }

pub type UserName = Text
  where not it.is_blank() and it.char_count() <= 100, "Enter a name of up to 100 characters."

// One change to the register. `text` follows the author's name, as in "deleted the draft 3.0".
pub data Event { author_id: Text, author_name: Text, at: Moment, text: Text }

// The register's tables are private to this module, so other code has to go through its parts.
pub type State {
  // By user id. Show these to others, and not email addresses.
  pub names: store.Table<Text, UserName> = store.Table(),
  // By user id, the id of whoever last sent their invitation. Earlier builds didn't record that.
  pub inviters: store.Table<Text, Text> = store.Table(),
  kinds: store.Table<Text, Kind, store.InMemory, KindIndexes> = store.Table(),
  releases: store.Table<Text, Release, store.InMemory, ReleaseIndexes> = store.Table(),
  corrections: store.Table<Text, Correction> = store.Table(),
  // By the release's id, with the oldest step first.
  withdrawals: store.Table<Text, List<WithdrawalStep>> = store.Table(),
  decision_count: Int = 0,
  // By the id of the kind, the release or the correction that changed, and then the event's own.
  history: store.Table<(Text, Text), Event, store.InMemory, EventIndexes> = store.Table(),
}

pub State is store.Tables

pub data KindIndexes { name: store.Index<Text> }

pub KindIndexes is store.Indexes<Text, Kind> {
  fn add_keys(edit self, _id: Text, kind: Kind) { @name.add_unique(unicode.name_key(kind.name)) }
}

pub data ReleaseIndexes { version: store.Index<Text> }

pub ReleaseIndexes is store.Indexes<Text, Release> {
  fn add_keys(edit self, _id: Text, release: Release) {
    @version.add_unique(versions.key(release.version))
  }
}

pub data EventIndexes { order: store.Index<Text> }

pub EventIndexes is store.Indexes<(Text, Text), Event> {
  // Later ids sort after earlier ones.
  fn add_keys(edit self, key: (Text, Text), _event: Event) { @order.add(key.1) }
}

pub const database = saved_state.Database<State>.new()

// Users sign in with an email address that they've shown is theirs. Their session is in a cookie.
pub const store_options: saved_state.Options = saved_state.Options {
  members: members.Options {
    token_transport: :cookie,
    names: :confirmed_emails,
    // A manager who leaves can then be removed by another.
    top_role: Role.manager.rank(),
  },
}

pub fn State.name_of(self, user_id: Str) -> Text { @names.get(user_id) else "" }

pub fn State.set_name(edit self, user_id: Str, name: UserName) {
  if @names.get(user_id) == name { return }

  others = @names.all().keys().filter(id => id != user_id)
  check_is_distinct(name, others.map(id => @name_of(id)))
  @names.put(user_id, name)
}

fn State.signature(self, tx: Tx) -> Signature {
  Signature { author_id: tx.user_id, author_name: @name_of(tx.user_id), at: tx.now }
}

fn State.register(self) -> Register {
  // The rules and the mutations both call this, so only this claim would notice a slip in it.
  claim @is_shown_by(result)

  (kinds, saved, corrections) =
    (@kinds.all().values(), @releases.all().values(), @corrections.all().values())
  Register {
    frozen: frozen_declarations(saved, corrections, kinds),
    kinds,
    releases: newest_first(all_corrected(saved, corrections)),
    corrections,
    withdrawals: @withdrawals.all().to_map(),
    decision_count: @decision_count,
  }
}

spec fn State.counted_releases(self) -> [Release] {
  all_corrected(@releases.all().values(), @corrections.all().values())
}

// Whether the register has all of the saved rows and no others, as they count now and in the right
// order.
pub spec fn State.is_shown_by(self, shown: Register) -> Bool {
  shown.kinds == @kinds.all().values()
    and is_permutation(shown.releases, @counted_releases())
    and is_newest_first(shown.releases)
    and identical(shown.corrections, @corrections.all().values())
    and identical(shown.withdrawals, @withdrawals.all().to_map())
    and shown.decision_count == @decision_count
}
