import ./register { Writes }
import ./versions { Version }

fn says(writes: Writes, reads: List<Name>) -> Declaration { Declaration { writes, reads } }

test "the destination has to read the format that the start writes" {
  (older, newer) = (says(:format("v1"), ["v1"]), says(:format("v2"), ["v1", "v2"]))
  expect outcome(older, newer) == :readable("v1")
  expect outcome(newer, older) == :unreadable("v2")
}

test "writing a format doesn't count as reading it" {
  expect outcome(says(:format("v2"), ["v2"]), says(:format("v2"), ["v1"])) == :unreadable("v2")
}

test "a blank at either end is unsafe" {
  expect outcome(says(:blank, ["v1"]), says(:format("v1"), ["v1"])) == :blank_writes
  start = says(each(Writes.nothing, Writes.format("v1")), ["v1"])
  expect outcome(start, says(each(Writes.blank, Writes.format("v1")), [])) == :blank_reads
}

test "a release that keeps no such data can be left, but can't open any" {
  (without, keeping) = (says(:nothing, []), says(:format("v1"), ["v1"]))
  expect outcome(without, keeping) == :nothing_written
  expect outcome(without, without) == :nothing_written
  expect outcome(keeping, without) == :unreadable("v1")
}

fn writing_notes(version: Version, format: Name) -> Release {
  var release = Release { id: version, version }
  release.declarations["notes"] = says(:format(format), [format])
  release
}

const notes = Kind { id: "notes", name: "Notes" }

test "one blank kind makes a move unsafe, and unreadable data outweighs it" {
  kinds = [Kind { id: "tags", name: "Tags" }, notes]
  first = writing_notes("1.0", "v1")
  expect verdict([notes], writing_notes("1.1", "v1"), first) == :safe
  expect verdict(kinds, writing_notes("1.1", "v1"), first) == :blank
  expect verdict(kinds, writing_notes("2.0", "v2"), first) == :unreadable
}

test "each kind is named under its own verdict" {
  kinds = [Kind { id: "tags", name: "Tags" }, notes, Kind { id: "ink", name: "Ink", since: "3.0" }]
  (start, destination) = (writing_notes("2.0", "v2"), writing_notes("1.0", "v1"))
  expect kinds_with(:unreadable, kinds, start, destination) == ["Notes"]
  expect kinds_with(:blank, kinds, start, destination) == ["Tags"]
  expect kinds_with(:safe, kinds, start, destination) == ["Ink"]
}

test "a new feature's data only concerns the releases since it came" {
  kinds = [notes, Kind { id: "sketches", name: "Sketches", since: "2.0" }]
  first = writing_notes("1.0", "v1")
  expect verdict(kinds, writing_notes("1.1", "v1"), first) == :safe
  expect verdict(kinds, writing_notes("2.0", "v1"), first) == :blank
}

test "a prerelease of the version that brings a kind has to declare it too" {
  kinds = [notes, Kind { id: "sketches", name: "Sketches", since: "2.0" }]
  expect verdict(kinds, writing_notes("2.0-beta", "v1"), writing_notes("1.0", "v1")) == :blank
}
