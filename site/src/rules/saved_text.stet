// Reads a logbook from a backup, or from what the browser has saved.
import json
import ./logbook { Logbook, has_unique_ids }
import ./spellings

// The text may have been edited by hand, and a repeated id would count one course twice.
pub fn read(text: Str) -> Logbook? {
  claim if result is some(book) {
    has_unique_ids(book) and spellings.agree(book.licenses, book.courses)
  }

  // A log that decodes is refused only for a repeated id, and only its spellings are changed.
  claim if json.try_decode<Logbook>(text) is some(stored) and has_unique_ids(stored) {
    result is some(book) and identical(book, stored.respelled())
  }

  book = try json.try_decode<Logbook>(text)
  if has_repeat(book.licenses.map(it => it.id)) or has_repeat(book.courses.map(it => it.id)) {
    return none
  }

  book.respelled()
}

fn has_repeat(ids: [Text]) -> Bool {
  claim result == any at, id in ids {
    any earlier in 0..at { ids[earlier] == id }
  }

  var seen = Set<Text>()
  for id in ids {
    if not seen.add(id) { return true }
  }

  false
}
