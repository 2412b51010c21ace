import messages
import ./samples { course_of, day, license_for, license_with, year_of }

with Intl = messages.English {}

test "a cycle may last one day, and its minimums may be all of its total" {
  license = License { ..license_for(5, [("Ethics", 4), ("Tax", 1)]), due_on: day("2027-01-01") }
  expect check_license(license, [license]) succeeds
  expect check_license(License { ..license, required: 4.99 }, []) fails Problem { .. }
  expect check_license(License { ..license, due_on: day("2026-12-31") }, []) fails Problem { .. }
}

test "a course may be taken again, but not on the same day" {
  first = Course { ..course_of(0.01), title: "Déontologie" }
  again = Course { ..first, id: "again", title: " DÉONTOLOGIE" }
  expect check_course(again, [first]) fails Problem { .. }
  expect check_course(Course { ..again, taken_on: day("2027-01-05") }, [first]) succeeds
}

test "a title of unusual spaces is blank" {
  expect check_title("\u{a0}\u{3000}") fails Problem { .. }
}

test "cycles may have a gap between them, but can't overlap or be out of order" {
  (first, second) = (year_of(2025, 20), year_of(2026, 20))
  expect check_license(license_with([first, second, year_of(2028, 20)]), []) succeeds
  expect check_license(license_with([second, first]), []) fails Problem { .. }

  overlapping = license_with([first, Cycle { ..second, starts_on: first.due_on }])
  expect check_cycle(overlapping, 0) fails Problem {
    message: "This cycle has to end before Dec 31, 2025, when the next one starts.",
  }

  expect check_cycle(overlapping, 1) fails Problem {
    message: "This cycle has to start after Dec 31, 2025, when the one before it ends.",
  }
}

test "a kept cycle has the usual checks" {
  license = license_with([year_of(2025, 3, [("Ethics", 4)]), year_of(2026, 20)])
  expect check_license(license, []) fails Problem {
    message: "The minimums add up to 4 h, which is more than the total.",
  }
}
