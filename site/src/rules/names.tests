import ./checks { Problem }
import ./course { Course }
import ./faults { faults_in }
import ./license { License }
import ./logbook { Logbook }
import ./samples { license_for, saved_log, taken }
import ./saved_text
import ./spellings { Spellings }

// What may be between two words, or around them, in a name that was pasted.
table Gap  | text: Str {
  one      | " "
  two      | "  "
  five     | "     "
  no_break | "\u{a0}"
  mixed    | " \u{a0}\t"
}

// With so few words, two names often have the same ones.
type Word = a | b | ab
data Typed { words: [Word; 2], gaps: [Gap; 3], is_padded: Bool, is_shouted: Bool }

fn Typed.text(self) -> Text {
  name = "{@words[0].name}{@gaps[1].text}{@words[1].name}"
  padded = if @is_padded { "{@gaps[0].text}{name}{@gaps[2].text}" } else { name }
  if @is_shouted { padded.upper_ascii() } else { padded }
}

fn opened(text: Str) -> Logbook { saved_text.read(text) else panic("it can be read") }

test "two names clash, in a form or a backup, just if they have the same words" (
  one: Typed,
  other: Typed,
) {
  names = [one.text(), other.text()]
  courses = List.filled_by(2, at => Course { ..taken(names[at], "2027-01-04", 1), id: "{at}" })
  licenses = List.filled_by(2, at => License { ..license_for(9), id: "{at}", name: names[at] })
  with_both = license_for(9, [(names[0], 1), (names[1], 1)])

  is_same = one.words == other.words
  expect (checks.check_course(courses[1], courses) fails Problem { .. }) == is_same
  expect (checks.check_save(licenses[1], licenses) fails Problem { .. }) == is_same
  expect (checks.check_save(with_both, []) fails Problem { .. }) == is_same

  book = opened(saved_log(licenses + [with_both], courses))
  expect faults_in(book).size == if is_same { 3 } else { 0 }
  expect book.courses == courses and book.licenses[..2] == licenses
}

test "a subject fills a minimum just if they have the same words" (one: Typed, other: Typed) {
  license = license_for(4, [(one.text(), 4)])
  course = taken("Rules", "2027-01-04", 4, [other.text()])
  var saved = Logbook()
  saved.save_license(license)
  saved.save_course(course)

  is_same = one.words == other.words
  for book in [saved, opened(saved_log([license], [course]))] {
    expect book.histories()[0].current().shortfall == if is_same { 0 } else { 400 }
  }

  expect Spellings([]).tidy([one.text(), other.text()]).size == if is_same { 1 } else { 2 }
}

test "no spacing lets a minimum have the label of other hours" (gap: Gap) {
  label = each(elective_label, over_cap_label).replace(" ", gap.text)
  expect checks.check_save(license_for(9, [(label, 1)]), []) fails Problem { .. }
}
