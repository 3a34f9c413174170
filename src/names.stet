// People go by how a name looks, so that's what decides whether it's taken.
import calls
import unicode

// Refuses a name that can't be seen, or that a reader would take for one of the others.
pub fn check_is_distinct(name: Str, others: [Text]) {
  if look_of(name).is_empty() { fail calls.invalid("Enter a name.", field: "name") }
  if others.first_where(other => look_alike(name, other)) is some(other) {
    fail calls.invalid("{other} is already listed.", field: "name")
  }
}

pub fn look_alike(name: Str, other: Str) -> Bool { look_of(name) == look_of(other) }

// This leaves out case, invisible characters, and how wide each space is.
fn look_of(name: Str) -> Text {
  var visible = ""
  for letter in name.chars {
    if not unicode.is_default_ignorable(letter) { visible.push_char(letter) }
  }

  unicode.name_key(unicode.words(visible).join(" "))
}
