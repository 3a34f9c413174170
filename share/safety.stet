// Whether a device can move from one release to another and still open its data. The page and the
// server both ask this file, so they can't disagree.
import ./register { Declaration, Kind, Name, Release }

// What a move does to one kind of data.
pub type Outcome = readable(Name) | nothing_written | unreadable(Name) | blank_writes | blank_reads

pub fn Outcome.verdict(self) -> Verdict {
  match self {
    :readable(_) | :nothing_written => :safe
    :unreadable(_) => :unreadable
    :blank_writes | :blank_reads => :blank
  }
}

pub fn outcome(start: Declaration, destination: Declaration) -> Outcome {
  // Data is called unreadable just when the destination says what it reads, and leaves that out.
  claim (result is :unreadable(_))
    == (start.writes is :format(written)
      and not destination.has_blank_reads()
      and not destination.reads.has(written))
  claim has_verdict(result.verdict(), start, destination)

  // An explanation names the right format, and blames the end that has the blank.
  claim if result is :readable(name) | :unreadable(name) { start.writes == :format(name) }
  claim (result is :nothing_written)
    == (start.writes is :nothing and says_what_it_reads(destination))
  claim (result is :blank_writes) == (start.writes is :blank)

  match start.writes {
    :blank => :blank_writes
    _ if destination.has_blank_reads() => :blank_reads
    :nothing => :nothing_written
    :format(name) => if destination.reads.has(name) { :readable(name) } else { :unreadable(name) }
  }
}

pub fn outcome_for(kind: Kind, start: Release, destination: Release) -> Outcome {
  claim has_verdict(result.verdict(), start.declaration(kind), destination.declaration(kind))

  outcome(start.declaration(kind), destination.declaration(kind))
}

// A move that has both unreadable data and a blank is `unreadable`, since filling in the blank
// wouldn't help.
pub type Verdict = safe | unreadable | blank

pub fn verdict(kinds: [Kind], start: Release, destination: Release) -> Verdict {
  claim (result is :safe) == is_safe_move(kinds, start, destination)
  claim (result is :unreadable) == (any kind in kinds {
    is_lost(start.declaration(kind), destination.declaration(kind))
  })

  // Nobody is told that a move is safe, and then finds data that they can't open.
  claim every kind in kinds {
    if result is :safe and start.declaration(kind).writes is :format(written) {
      destination.declarations.get(kind.id) is some(declared) and declared.reads.has(written)
    }
  }

  if kinds.all(kind => outcome_for(kind, start, destination).verdict() is :safe) { return :safe }

  has_losses = kinds.any(kind => outcome_for(kind, start, destination) is :unreadable(_))
  if has_losses { :unreadable } else { :blank }
}

// The names of the kinds of data whose outcome in this move has the wanted verdict.
pub fn kinds_with(
  wanted: Verdict,
  kinds: [Kind],
  start: Release,
  destination: Release,
) -> List<Text> {
  claim result
    == kinds
      .filter(kind => has_verdict(wanted, start.declaration(kind), destination.declaration(kind)))
      .map(kind => Text(kind.name))

  // An unsafe move always has some data to blame.
  claim if wanted is not :safe and wanted == verdict(kinds, start, destination) { result.size > 0 }

  kinds
    .filter(kind => outcome_for(kind, start, destination).verdict() == wanted)
    .map(kind => Text(kind.name))
}

// ## The spec's rules

pub spec fn is_safe_move(kinds: [Kind], start: Release, destination: Release) -> Bool {
  every kind in kinds {
    carries_over(start.declaration(kind), destination.declaration(kind))
  }
}

spec fn has_verdict(wanted: Verdict, start: Declaration, destination: Declaration) -> Bool {
  match wanted {
    :safe => carries_over(start, destination)
    :unreadable => is_lost(start, destination)
    :blank => start.writes is :blank or not says_what_it_reads(destination)
  }
}

spec fn carries_over(start: Declaration, destination: Declaration) -> Bool {
  match start.writes {
    :blank => false
    :format(written) => destination.reads.has(written)
    :nothing => says_what_it_reads(destination)
  }
}

spec fn is_lost(start: Declaration, destination: Declaration) -> Bool {
  start.writes is :format(written)
    and says_what_it_reads(destination)
    and not destination.reads.has(written)
}

spec fn says_what_it_reads(declared: Declaration) -> Bool {
  declared.reads.size > 0 or declared.writes is :nothing
}
