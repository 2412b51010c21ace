import ./samples { course_of, license_for }

test "saving a course again replaces it where it was" {
  var book = Logbook()
  for course in [course_of(1, ["Tax"]), course_of(2, ["Ethics"]), course_of(3, ["Tax"])] {
    book.save_course(course)
  }

  expect book.courses == [course_of(3, ["Tax"]), course_of(2, ["Ethics"])]
}

test "a subject has one spelling" {
  expect tidy_subjects([" ethics ", "ETHICS", " ", "Yellow Book "], ["Ethics"])
    == ["Ethics", "Yellow Book"]

  book = Logbook { licenses: [license_for(9, [("FRAUD", 1)])], courses: [course_of(1, ["Crypto"])] }
  expect book.subjects()
    == ["FRAUD", "Crypto", "Accounting", "Auditing", "Ethics", "Taxes", "Technology"]
}
