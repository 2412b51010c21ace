import ./samples { course_of, day, license_for }

test "a cycle may last one day, and its minimums may be all of its total" {
  license = License { ..license_for(5, [("Ethics", 4), ("Tax", 1)]), due_on: day("2027-01-01") }
  expect check_license(license, [license]) succeeds
  expect check_license(License { ..license, required: 4.99 }, []) fails Problem { .. }
  expect check_license(License { ..license, due_on: day("2026-12-31") }, []) fails Problem { .. }
}

test "a course may be taken again, but not on the same day" {
  first = Course { ..course_of(0.01), title: "Déontologie" }
  again = Course { ..first, id: "again", title: " DÉONTOLOGIE" }
  expect check_course(again, [first]) fails Problem { .. }
  expect check_course(Course { ..again, taken_on: day("2027-01-05") }, [first]) succeeds
}

test "a title of unusual spaces is blank" {
  expect check_title("\u{a0}\u{3000}") fails Problem { .. }
}
