// Version numbers, which decide whether one release is older than another.

pub type Version = Text
  where it.size <= 30 and parse(it) is not none, "Enter a version such as 2.4, 2.4.1 or 3.0-beta.2."

// Where a version comes among the others. The fields are compared in this order, so a prerelease
// comes before the final release that has its numbers.
pub type Rank { numbers: List<Int>, is_final: Bool, stage: Text, stage_number: Int }

pub Rank is Ordered

pub fn rank(version: Version) -> Rank {
  claim never panics
  claim terminates

  parse(version) else panic("every Version can be parsed")
}

pub fn is_older(version: Version, other: Version) -> Bool {
  claim result
    == (is_numbered_lower(version, other)
      or (not is_numbered_lower(other, version) and is_earlier_stage(version, other)))

  rank(version) < rank(other)
}

pub fn has_lower_numbers(version: Version, other: Version) -> Bool {
  claim result == is_numbered_lower(version, other)

  proof trimming_keeps_order(
    rank(version).numbers,
    numbers_in(version),
    rank(other).numbers,
    numbers_in(other),
  )
  rank(version).numbers < rank(other).numbers
}

// Any suffix makes a prerelease.
pub fn is_final(version: Version) -> Bool {
  claim result == (version.cut('-').1 is none)

  rank(version).is_final
}

// This is the same for every spelling of a version, such as 2.0 and 2.0.0.
pub fn key(version: Version) -> Text {
  Rank { numbers, stage, stage_number, .. } = rank(version)
  "{numbers.map(number => "{number}").join(".")}-{stage}.{stage_number}"
}

// Versions are in one line. So a rollback is never also an upgrade, and of two releases that the
// store lets in together, one is the older.
pub proof fn versions_are_in_one_line(a: Version, b: Version, c: Version) {
  claim not (is_older(a, b) and is_older(b, a))
  claim if is_older(a, b) and is_older(b, c) { is_older(a, c) }
  claim if key(a) != key(b) { is_older(a, b) or is_older(b, a) }
}

fn parse(text: Str) -> Rank? {
  claim if result is some(found) { is_trimmed(found.numbers, numbers_in(text)) }
  claim if result is some(found) {
    match text.cut('-').1 {
      none => found.is_final and found.stage == "" and found.stage_number == 0
      some(suffix) => not found.is_final
        and found.stage == stage_in(suffix)
        and found.stage_number == stage_number_in(suffix)
    }
  }

  (dotted, suffix) = text.cut('-')
  numbers = try parse_numbers(dotted)
  prerelease = suffix else return Rank { numbers, is_final: true, stage: "", stage_number: 0 }
  (stage, stage_number) = try parse_prerelease(prerelease)
  Rank { numbers, is_final: false, stage, stage_number }
}

// Zeros at the end are dropped, since they make no difference to the order.
fn parse_numbers(dotted: Str) -> List<Int>? {
  claim if result is some(found) { is_trimmed(found, dotted_numbers(dotted)) }

  var numbers = List<Int>()
  for digits in dotted.split('.') {
    invariant numbers + _rest.remaining().map(part => value_of_digits(part, 10))
      == dotted_numbers(dotted)

    numbers.push(try digits.parse_digits(10))
  }

  while numbers.last() == 0 {
    invariant drops_only_zeros(numbers, dotted_numbers(dotted))

    _ = numbers.pop()
  }

  numbers
}

const letters = ascii_set_where(c => c is 'a'..='z' | 'A'..='Z')

// Reads "beta", "beta2" or "beta.2".
fn parse_prerelease(text: Str) -> (Text, Int)? {
  claim if result is some(found) {
    found.0 == stage_in(text) and found.1 == stage_number_in(text)
  }

  stage = text.first_bytes(text.bytes.skip(0, letters))
  if stage.is_empty() { return none }
  rest = try text.strip_prefix(stage)
  number = if rest.is_empty() { 0 } else { try (rest.strip_prefix(".") else rest).parse_digits(10) }
  (stage.lower_ascii(), number)
}

// ## What the order means, in terms of a version's text

// The first number that differs decides, and a missing one counts as 0.
pub spec fn is_numbered_lower(version: [u8], other: [u8]) -> Bool {
  opaque

  are_lower(numbers_in(version), numbers_in(other))
}

spec fn are_lower(numbers: [Int], others: [Int]) -> Bool {
  any i in 0..others.size {
    number_at(numbers, i) < others[i] and every j in 0..i { number_at(numbers, j) == others[j] }
  }
}

spec fn number_at(numbers: [Int], i: Int) -> Int { numbers.get(i) else 0 }

spec fn numbers_in(version: [u8]) -> [Int] { dotted_numbers(version.cut('-').0) }

spec fn dotted_numbers(dotted: [u8]) -> [Int] {
  dotted.parts('.').map(digits => value_of_digits(digits, 10))
}

// A prerelease comes before its release. Stages go alphabetically, and then by their numbers.
spec fn is_earlier_stage(version: [u8], other: [u8]) -> Bool {
  opaque

  own = version.cut('-').1 else return false
  others = other.cut('-').1 else return true
  stage_in(own).less(stage_in(others))
    or (stage_in(own) == stage_in(others) and stage_number_in(own) < stage_number_in(others))
}

spec fn stage_in(suffix: [u8]) -> [u8] { suffix[..suffix.skip(0, letters)].lower_ascii() }

spec fn stage_number_in(suffix: [u8]) -> Int {
  rest = suffix[suffix.skip(0, letters)..]
  value_of_digits(if rest.starts_with(".") { rest[1..] } else { rest }, 10)
}

// Whether `kept` is `numbers` without the zeros at its end.
spec fn is_trimmed(kept: [Int], numbers: [Int]) -> Bool {
  drops_only_zeros(kept, numbers) and kept.last() != 0
}

spec fn drops_only_zeros(kept: [Int], numbers: [Int]) -> Bool {
  kept.size <= numbers.size
    and every i in 0..numbers.size { 0 <= numbers[i] and numbers[i] == number_at(kept, i) }
}

proof fn trimming_keeps_order(a: [Int], full_a: [Int], b: [Int], full_b: [Int]) {
  require is_trimmed(a, full_a), is_trimmed(b, full_b)
  claim (a < b) == are_lower(full_a, full_b)
}
