// Whether a device can move from one release to another and still open its data. The page and the
// server both ask this file, so they can't disagree.
import ./register { Declaration, Kind, Name, Release }

// What a move does to one kind of data.
pub type Outcome = readable(Name) | nothing_written | unreadable(Name) | blank_writes | blank_reads

pub fn Outcome.is_safe(self) -> Bool { self is :readable(_) | :nothing_written }

pub fn outcome(start: Declaration, destination: Declaration) -> Outcome {
  // Data is called unreadable just when the destination says what it reads, and leaves that out.
  claim (result is :unreadable(_))
    == (start.writes is :format(written)
      and not destination.has_blank_reads()
      and not destination.reads.has(written))

  match start.writes {
    :blank => :blank_writes
    _ if destination.has_blank_reads() => :blank_reads
    :nothing => :nothing_written
    :format(name) => if destination.reads.has(name) { :readable(name) } else { :unreadable(name) }
  }
}

pub fn outcome_for(kind: Kind, start: Release, destination: Release) -> Outcome {
  outcome(start.declaration(kind), destination.declaration(kind))
}

// A move that has both unreadable data and a blank is `unreadable`, since filling in the blank
// wouldn't help.
pub type Verdict = safe | unreadable | blank

pub fn verdict(kinds: [Kind], start: Release, destination: Release) -> Verdict {
  claim (result is :safe) == (every kind in kinds {
    carries_over(start.declaration(kind), destination.declaration(kind))
  })

  // Nobody is told that a move is safe, and then finds data that they can't open.
  claim every kind in kinds {
    if result is :safe and start.declaration(kind).writes is :format(written) {
      destination.declarations.get(kind.id) is some(declared) and declared.reads.has(written)
    }
  }

  if kinds.all(kind => outcome_for(kind, start, destination).is_safe()) { return :safe }

  has_losses = kinds.any(kind => outcome_for(kind, start, destination) is :unreadable(_))
  if has_losses { :unreadable } else { :blank }
}

// The spec's rule, for one kind of data.
spec fn carries_over(start: Declaration, destination: Declaration) -> Bool {
  match start.writes {
    :blank => false
    :format(written) => destination.reads.has(written)
    :nothing => destination.reads.size > 0 or destination.writes is :nothing
  }
}
