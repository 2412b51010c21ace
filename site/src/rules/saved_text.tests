import ./course { Course }
import ./license { License }
import ./samples { course_of, license_for, license_with, saved_log, year_of }
import ./subjects

test "a backup from the first release is read in full" {
  text = `{"licenses":[{"id":"cpa","name":"CPA","starts_on":"2027-01-01","due_on":"2027-12-31",`
    + `"required":9.00,"minimums":[{"subject":"Tax","hours":2.00}],"caps":[["webinar",1.50]]}],`
    + `"courses":[{"id":"Webinar Tax","title":"Webinar Tax","sponsor":"Guild","taken_on":"2027-01-04",`
    + `"hours":2.25,"format":"webinar","subjects":["Tax"],"refused_by":["ea"]}],`
    + `"busy_months":[9],"is_example":true}`
  book = read(text) else panic("it can be read")
  expect book.licenses == [license_for(9, [("Tax", 2)], [(:webinar, 1.5)])]
  expect book.courses
    == [Course { ..course_of(2.25, ["Tax"], :webinar), sponsor: "Guild", refused_by: ["ea"] }]
  expect book.busy_months == [9] and book.is_example
}

test "a saved log takes its first license's spelling" {
  other = License { ..license_for(4, [("ETHICS ", 4)]), id: "other", name: "Other" }
  text = saved_log([license_for(4, [("Ethics", 4)]), other], [course_of(3, ["ethics"])])
  book = read(text) else panic("it can be read")
  expect subjects.required(book) == ["Ethics", "Ethics"]
  expect book.histories().map(it => it.current().shortfall) == [100, 100]
}

test "a kept cycle's subjects are offered, and have the log's one spelling" {
  kept = year_of(2026, 9, [("ethics", 1), ("Yellow Book", 1)])
  license = license_with([kept, year_of(2027, 9, [("Ethics", 1)])])
  book = read(saved_log([license], [course_of(3, ["yellow book"])])) else panic("it can be read")
  expect subjects.required(book) == ["Ethics", "Ethics", "Yellow Book"]
  expect book.courses[0].subjects == ["Yellow Book"]
}
