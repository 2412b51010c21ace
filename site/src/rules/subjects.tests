import ./samples { course_of, license_for }

test "a subject has one spelling" {
  expect Spellings(["Ethics"]).tidy([" ethics ", "ETHICS", " ", "Yellow Book "])
    == ["Ethics", "Yellow Book"]

  var book = Logbook()
  book.save_license(license_for(9, [("FRAUD", 1)]))
  book.save_course(course_of(1, ["Crypto"]))
  expect offered(book).known
    == ["FRAUD", "Crypto", "Accounting", "Auditing", "Ethics", "Taxes", "Technology"]
}

test "a saved subject is offered without the spaces around it, and not at all if it's blank" {
  var book = Logbook()
  book.save_course(course_of(1, [" ", " Yellow  Book "]))
  expect offered(book).known[..2] == ["Yellow  Book", "Accounting"]
}
