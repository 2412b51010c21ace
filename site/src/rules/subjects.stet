// The subjects that the forms offer.
import unicode
import ./logbook { Logbook }
import ./spellings { Spellings }

const usual: List<Text> = ["Accounting", "Auditing", "Ethics", "Fraud", "Taxes", "Technology"]

// The subjects of the minimums, in every cycle of every license.
pub fn required(book: Logbook) -> List<Text> {
  book.licenses.flat_map(license => spellings.subjects_of(license))
}

// Those that some license requires come first.
pub fn offered(book: Logbook) -> Spellings {
  logged = book.courses.flat_map(course => course.subjects)
  all = spellings.once_each(required(book) + logged + usual)
  Spellings(all.map(subject => Text(unicode.trim(subject))))
}
