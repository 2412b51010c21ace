import ./samples { course_of, cycle_for, day, license_for, license_with }

test "a cycle includes its first and last days, and no others" {
  days = ["2026-12-31", "2027-01-01", "2027-12-31", "2028-01-01"]
  expect days.map(text => cycle_for(40).covers(day(text))) == [false, true, true, false]
}

test "a course that one board refuses is still accepted by another" {
  course = Course { ..course_of(1), refused_by: ["cpa"] }
  expect not license_for(40).accepts(course)
  expect License { ..license_for(40), id: "cfe" }.accepts(course)
}

test "a saved license that caps courses taken in person is refused" {
  capped = license_for(40, [], [(:webinar, 0)])
  saved = json.encode(each(capped, license_with([capped.current(), license_for(40).current()])))
  expect json.try_decode<License>(saved) is not none
  expect json.try_decode<License>(saved.replace("webinar", "live")) is none
}
