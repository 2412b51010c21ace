// How the names, titles and subjects that she types are compared.
import text_search
import unicode

// What the page calls the hours that are under no minimum.
pub const elective_label = "Any subject"
pub const over_cap_label = "Over a cap"

// What a report calls the hours that came from the cycle before.
pub const carried_label = "Carried over"

// A page draws a run of spaces as one, so she can't tell them apart.
fn single_spaced(name: Str) -> Text { unicode.words(name).join(" ") }

// Two names are the same if they have the same key.
pub fn name_key(name: Str) -> Text { unicode.name_key(single_spaced(name)) }

pub fn is_same_name(a: Str, b: Str) -> Bool { a == b or name_key(a) == name_key(b) }

pub fn is_blank(name: Str) -> Bool { name_key(name).is_empty() }

// The names to offer for what she has typed so far.
pub fn containing(names: [Text], typed: Str) -> List<Text> {
  wanted = single_spaced(typed)
  names.filter(name => text_search.contains(single_spaced(name), wanted))
}
