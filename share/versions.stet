// Version numbers, which decide whether one release is older than another.

pub type Version = Text
  where it.size <= 30 and parse(it) is not none, "Enter a version such as 2.4, 2.4.1 or 3.0-beta.2."

// Where a version comes among the others. The fields are compared in this order, so a prerelease
// comes before the final release that has its numbers.
pub type Rank { numbers: List<Int>, is_final: Bool, stage: Text, stage_number: Int }

pub Rank is Ordered

pub fn rank(version: Version) -> Rank { parse(version) else panic("every Version can be parsed") }

pub fn is_older(version: Version, other: Version) -> Bool { rank(version) < rank(other) }

pub fn has_lower_numbers(version: Version, other: Version) -> Bool {
  rank(version).numbers < rank(other).numbers
}

// This is the same for every spelling of a version, such as 2.0 and 2.0.0.
pub fn key(version: Version) -> Text {
  Rank { numbers, stage, stage_number, .. } = rank(version)
  "{numbers.map(number => "{number}").join(".")}-{stage}.{stage_number}"
}

fn parse(text: Str) -> Rank? {
  (dotted, suffix) = text.cut('-')
  numbers = try parse_numbers(dotted)
  prerelease = suffix else return Rank { numbers, is_final: true, stage: "", stage_number: 0 }
  (stage, stage_number) = try parse_prerelease(prerelease)
  Rank { numbers, is_final: false, stage, stage_number }
}

// Zeros at the end are dropped, since they make no difference to the order.
fn parse_numbers(dotted: Str) -> List<Int>? {
  var numbers = List<Int>()
  for digits in dotted.split('.') { numbers.push(try digits.parse_digits(10)) }
  while numbers.last() == 0 { _ = numbers.pop() }
  numbers
}

const letters = ascii_set_where(c => c is 'a'..='z' | 'A'..='Z')

// Reads "beta", "beta2" or "beta.2".
fn parse_prerelease(text: Str) -> (Text, Int)? {
  stage = text.first_bytes(text.bytes.skip(0, letters))
  if stage.is_empty() { return none }
  rest = try text.strip_prefix(stage)
  number = if rest.is_empty() { 0 } else { try (rest.strip_prefix(".") else rest).parse_digits(10) }
  (stage.lower_ascii(), number)
}
