// How the names, titles and subjects that she types are compared.
import unicode

// What the page calls the hours that are under no minimum.
pub const elective_label = "Any subject"
pub const over_cap_label = "Over a cap"

// What a report calls the hours that came from the cycle before.
pub const carried_label = "Carried over"

pub fn is_same_name(a: Str, b: Str) -> Bool { a == b or unicode.name_key(a) == unicode.name_key(b) }

pub fn is_blank(name: Str) -> Bool { unicode.name_key(name).is_empty() }
