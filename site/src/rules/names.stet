// How the names, titles and subjects that she types are compared.
import unicode

pub fn is_same_name(a: Str, b: Str) -> Bool { a == b or unicode.name_key(a) == unicode.name_key(b) }

pub fn is_blank(name: Str) -> Bool { unicode.name_key(name).is_empty() }
