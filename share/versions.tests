const oldest_first: List<Version> = [
  "0", "0.9", "1.0", "1.0.1", "1.2", "1.10", "2.0-alpha", "2.0-beta.2", "2.0-beta.10", "2.0-rc9",
  "2.0-rc10", "2.0", "10.0", "2027.1.8",
]

test "versions go by their numbers, and a prerelease comes before its release" {
  for i, version in oldest_first {
    for j, other in oldest_first {
      expect is_older(version, other) == (i < j)
      expect (key(version) == key(other)) == (i == j)
    }
  }
}

test "two spellings of one version are the same" {
  expect key("2") == key("2.0.0") and key("1.02") == key("1.2")
  expect key("3.0-RC1") == key("3-rc.1")
  expect not is_older("2", "2.0") and not is_older("2.0", "2")
}

test "versions whose digits run together are still different" {
  expect key("1.11") != key("11.1") and key("1.0.1") != key("1.1")
}

test "other text isn't a version" {
  text = each(
    "",
    "v2",
    "2.",
    ".2",
    "2..1",
    "-1",
    "+1",
    "2 ",
    "2-",
    "2-1",
    "2-rc.",
    "2-é",
    "99999999999999999999",
  )
  expect Version.of(text) is none
}

test "versions compare as their numbers do" (a: (u8, u8, u8), b: (u8, u8, u8)) {
  version = Version.of("{a.0}.{a.1}.{a.2}") else panic("it's a version")
  other = Version.of("{b.0}.{b.1}.{b.2}") else panic("it's a version")
  expect is_older(version, other) == (a < b)
  expect (key(version) == key(other)) == (a == b)
}
