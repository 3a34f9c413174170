// A plain version of the register, written from SPEC.md and NOTES.md. It calls none of the
// program's code, so that a slip there can't be in both. agreement.tests compares the two.
import ./roles { Role }

// The oldest is first. Sketches are first kept by 2.0, which includes its prereleases.
pub table Number | text: Str  | keeps_sketches: Bool | is_final: Bool {
  v1_9           | "1.9"      | false                | true
  v1_10          | "1.10"     | false                | true
  v1_10_1        | "1.10.1"   | false                | true
  v2_beta        | "2.0-beta" | true                 | false
  v2_rc          | "2.0-rc"   | true                 | false
  v2             | "2.0"      | true                 | true
}

pub type Data = notes | tags | sketches
pub type Written = blank | nothing | text | json
pub data Says { writes: Written, reads_text: Bool = false, reads_json: Bool = false }

pub data Signed { way_back: Number? }

pub data Entry {
  id: Int,
  number: Number,
  says: Map<Data, Says> = Map(),
  signed: Signed? = none,
  really_says: Map<Data, Says> = Map(),  // Each accepted correction overwrites the last.
  once_said: List<(Data, Says)> = [],    // what they overwrote
  is_withdrawn: Bool = false,
}

pub type Fate = open | accepted | rejected | taken_back

pub data Proposal {
  author: Role,
  covered: List<Number>,
  kind: Data,
  says: Says,
  fate: Fate = :open,
}

pub data Model {
  kinds: List<Data> = [],
  permanent: List<Data> = [],
  listed_by: Map<Data, Role> = Map(),  // There's one person in each role.
  entries: List<Entry> = [],
  changed_by_deputy: Set<Int> = Set(),
  next_id: Int = 0,
  proposals: List<Proposal> = [],
  decisions: Int = 0,
}

pub type Action =
  | list(Data)
  | remove(Data)
  | add(Number, copy_of: Number?)
  | declare(Number, Data, Says)
  | renumber(Number, to: Number)
  | delete(Number)
  | approve(Number, has_reason: Bool)
  | use_correction(Number, Data)
  | tick_and_approve(Number, List<Data>, has_reason: Bool)
  | propose(Number, last: Number, Data, Says)
  | accept(position: Int)
  | reject(position: Int)
  | take_back(position: Int)
  | withdraw(Number)
  | reinstate(Number)

pub fn Model.entry(self, number: Number) -> Entry? {
  @entries.first_where(it => it.number == number)
}

pub fn Entry.about(self, kind: Data) -> Says { @really_says.get(kind) else @as_frozen(kind) }

pub fn Entry.as_frozen(self, kind: Data) -> Says { @says.get(kind) else @unsaid(kind) }

fn Entry.unsaid(self, kind: Data) -> Says {
  is_too_old = kind is :sketches and not @number.keeps_sketches
  Says { writes: if is_too_old { :nothing } else { :blank } }
}

pub fn Model.verdict(self, start: Entry, destination: Entry) -> Text {
  var verdict = "safe"
  for kind in @kinds {
    (writes, reader) = (start.about(kind).writes, destination.about(kind))
    if writes is :blank
        or not (reader.reads_text or reader.reads_json or reader.writes is :nothing) {
      verdict = "blank"
    } else if (writes is :text and not reader.reads_text)
        or (writes is :json and not reader.reads_json) {
      return "unreadable"
    }
  }

  verdict
}

pub fn Model.way_back(self, start: Entry) -> Number? {
  for number in reverse Number.all[..Int(start.number)] {
    older = @entry(number) else continue
    if start.number.is_final and not number.is_final { continue }
    if older.signed is not none and not older.is_withdrawn and @verdict(start, older) == "safe" {
      return number
    }
  }

  none
}

// If the entry is behind on this kind, returns the release that its warning names, and what that
// says now.
pub fn Model.warning(self, entry: Entry, kind: Data) -> (Number, Says)? {
  if entry.signed is not none { return none }
  earlier =
    @newest_first().filter(it => it.signed is not none and Int(it.number) < Int(entry.number))
  counts = (try earlier.first()).about(kind)
  if counts == entry.about(kind) { return none }
  for older in earlier {
    if older.about(kind) != counts { break }
    if older.once_said.has((kind, entry.about(kind))) { return (older.number, counts) }
  }

  none
}

// Returns whether the action is accepted. `seen` is what was on the caller's screen.
pub fn Model.apply(edit self, role: Role, action: Action, seen: Model) -> Bool {
  if role is :viewer { return false }

  earlier = copy @entries
  match action {
    :list(kind) => {
      if @kinds.has(kind) { return false }
      @kinds.push(kind)
      @listed_by[kind] = role
    }
    :remove(kind) => {
      if not seen.kinds.has(kind) or not @kinds.has(kind) or @permanent.has(kind) { return false }
      if @entries.any(it => it.about(kind) != it.unsaid(kind)) { return false }
      if @proposals.any(it => it.kind == kind and it.fate is :open | :accepted) { return false }
      if role is not :manager and @listed_by.get(kind) != role { return false }
      @kinds.retain(it => it != kind)
      for edit entry in @entries { _ = entry.says.swap_remove(kind) }
      return true  // That's no change to a draft.
    }
    :add(number, copy_of) => {
      if @entry(number) is not none { return false }
      var added = Entry { id: @next_id, number }
      if copy_of is some(original) {
        at = @position(original, seen) else return false
        added.says = @entries[at].says
        for kind, says in @entries[at].really_says { added.says[kind] = says }
      }

      @entries.push(added)
      @next_id += 1
    }
    :declare(number, kind, says) => {
      (at, shown) = @draft(number, seen) else return false
      if not seen.kinds.has(kind) or not @kinds.has(kind) { return false }
      if @entries[at].about(kind) != shown.about(kind) { return false }
      if says == @entries[at].about(kind) { return true }
      _ = @entries[at].says.swap_remove(kind)
      if says != @entries[at].about(kind) { @entries[at].says[kind] = says }
    }
    :renumber(number, to) => {
      (at, _) = @draft(number, seen) else return false
      if @entries[at].number != number or (to != number and @entry(to) is not none) { return false }
      @entries[at].number = to
    }
    :delete(number) => {
      (at, shown) = @draft(number, seen) else return false
      if @entries[at] != shown { return false }
      _ = @entries.remove(at)
    }
    :approve(number, has_reason) => {
      (at, shown) = @draft(number, seen) else return false
      way_back = @way_back(@entries[at])
      is_allowed = if way_back is none {
        role is :manager and has_reason
      } else if @kinds != @permanent
          or @changed_by_deputy.has(shown.id)
          or @proposals.any(
            it => it.fate is :open and it.covered.any(covered => covered == way_back)
          ) {
        role is :manager
      } else {
        role is :deputy | :manager
      }

      if not is_allowed or @kinds.is_empty() or @review(@entries[at]) != seen.review(shown) {
        return false
      }

      @entries[at].signed = Signed { way_back }
      @permanent = @kinds
    }
    :use_correction(number, kind) => {
      (at, shown) = @draft(number, seen) else return false
      (source, says) = seen.warning(shown, kind) else return false
      if @warning(@entries[at], kind) != (source, says) { return false }
      return @apply(role, :declare(number, kind, says), seen)
    }
    // It's those steps in turn, and all or none of them. A box is only there beside a warning.
    :tick_and_approve(number, ticked, has_reason) => {
      shown = seen.entry(number) else return false
      var after = copy self, screen = copy seen
      for kind in seen.kinds {
        if not ticked.has(kind) or seen.warning(shown, kind) is none { continue }
        if not after.apply(role, :use_correction(number, kind), screen) { return false }
        _ = screen.apply(role, :use_correction(number, kind), copy screen)
      }

      if not after.apply(role, :approve(number, has_reason), screen) { return false }
      self = after
    }
    :propose(first, last, kind, says) => {
      for end in [first, last] {
        at = @position(end, seen) else return false
        if @entries[at].signed is none { return false }
      }

      if not seen.kinds.has(kind) or not @kinds.has(kind) { return false }
      covered =
        @entries.filter(it => it.signed is not none and Int(first) <= Int(it.number) <= Int(last))
      if not covered.any(it => it.about(kind) != says) { return false }
      @proposals.push(Proposal { author: role, covered: covered.map(it => it.number), kind, says })
    }
    :accept(at) => {
      if role is not :manager or not @is_open(at, seen) { return false }
      if @acceptance_effects(at) != seen.acceptance_effects(at) { return false }
      @accept(at)
    }
    :reject(at) => {
      if role is not :manager or not @is_open(at, seen) { return false }
      @proposals[at].fate = :rejected
    }
    :take_back(at) => {
      if not @is_open(at, seen) or @proposals[at].author != role { return false }
      @proposals[at].fate = :taken_back
    }
    :withdraw(number) | :reinstate(number) => {
      at = @position(number, seen) else return false
      is_withdrawal = action is :withdraw(_)
      if role is not :manager or @entries[at].signed is none { return false }
      if @entries[at].is_withdrawn == is_withdrawal
          or seen.entry(number)?.is_withdrawn == is_withdrawal {
        return false
      }

      if @withdrawal_effects(number, is_withdrawal)
          != seen.withdrawal_effects(number, is_withdrawal) {
        return false
      }

      @entries[at].is_withdrawn = is_withdrawal
      @decisions += 1
    }
  }

  for entry in @entries {
    if role is :deputy and not earlier.has(entry) { @changed_by_deputy.add(entry.id) }
  }

  true
}

// Finds the release that had this number on the screen, even if it has been renumbered since.
fn Model.position(self, number: Number, seen: Model) -> Int? {
  @entries.find_where(it => it.id == seen.entry(number)?.id)
}

// The same for a draft, along with how it was shown.
fn Model.draft(self, number: Number, seen: Model) -> (Int, Entry)? {
  at = try @position(number, seen)
  if @entries[at].signed is not none { return none }
  (at, try seen.entry(number))
}

fn Model.review(self, entry: Entry) -> (Number, List<(Data, Says)>, Number?, Int, Int) {
  (
    entry.number,
    @kinds.map(kind => (kind, entry.about(kind))),
    @way_back(entry),
    @entries.count(it => it.signed is not none),
    @decisions,
  )
}

// ## Decisions

fn Model.is_open(self, position: Int, seen: Model) -> Bool {
  position < seen.proposals.size and @proposals[position].fate is :open
}

fn Model.accept(edit self, position: Int) {
  proposal = copy @proposals[position]
  for edit entry in @entries {
    if not proposal.covered.has(entry.number) { continue }
    entry.once_said.push((proposal.kind, entry.about(proposal.kind)))
    entry.really_says[proposal.kind] = proposal.says
  }

  @proposals[position].fate = :accepted
  @decisions += 1
}

// A release, its old way back and its new one.
pub type Change = (Number, Number?, Number?)

pub fn Model.acceptance_effects(self, position: Int) -> (List<Change>, List<Says>) {
  var after = copy self
  after.accept(position)
  proposal = @proposals[position]
  covered = @newest_first().filter(it => proposal.covered.has(it.number))
  (@changes(after), covered.map(it => it.about(proposal.kind)))
}

pub fn Model.withdrawal_effects(self, number: Number, is_withdrawal: Bool) -> List<Change> {
  var after = copy self
  for edit entry in after.entries {
    if entry.number == number { entry.is_withdrawn = is_withdrawal }
  }

  @changes(after)
}

fn Model.changes(self, after: Model) -> List<Change> {
  var found = List<Change>()
  for entry in after.newest_first() {
    was = @way_back(@entry(entry.number) else panic("a decision adds no release"))
    if was != after.way_back(entry) { found.push((entry.number, was, after.way_back(entry))) }
  }

  found
}

pub fn Model.newest_first(self) -> List<Entry> {
  Number.all.reversed().filter_map(number => @entry(number))
}
