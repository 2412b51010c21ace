import ./samples { course_of, day }

test "the calendar runs over a year's end, and keeps each year's courses apart" {
  log = [course_of(2), Course { ..course_of(3), taken_on: day("2027-12-01") }]
  months = calendar(day("2027-12-31"), day("2028-03-01"), [12, 2], log)
  expect months.map(month => "{month.opens_on} {month.is_busy} {month.logged}")
    == ["2027-12-31 true 300", "2028-01-01 false 0", "2028-02-01 true 0", "2028-03-01 false 0"]
}
