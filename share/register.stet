// What the register holds. The whole team sees all of it, so the server saves these rows and sends
// them to the page as they are. Nothing private belongs in them, and no mutation saves one that a
// caller has sent.
import json { Json }
import unicode

// A form shows the message that follows each `where`.
pub type Name = Text
  where not unicode.trim(it).is_empty() and it.char_count() <= 40,
    "Enter a name of up to 40 characters."

pub type Remark = Text where it.char_count() <= 500, "Keep this to 500 characters."

// A kind of data that the app keeps on a device, such as notes or tags.
pub data Kind { key id: Text, name: Name, description: Remark = "" }

pub Kind is Json

// The kinds are in the order that they were listed.
pub data Register { kinds: List<Kind> = [] }
