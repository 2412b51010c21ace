import ./history { History }
import ./samples { course_of, day, license_for }

test "the CSV lists the oldest course first, and keeps an awkward title in its cell" {
  newer = Course { ..course_of(2.25, ["Ethics"], :webinar), title: `Say "No", Politely` }
  older = Course { ..course_of(1), title: "=1+1", sponsor: "Lee, Wu", taken_on: day("2027-01-01") }
  refused = Course { ..course_of(9, ["Tax"]), refused_by: ["cpa"] }
  history = History(license_for(9, [("Ethics", 1)], [(:webinar, 2)]), [newer, refused, older])
  standing = history.current()
  expect to_csv(standing).starts_with("\u{feff}")
  expect to_csv(standing).lines() == [
    "Finished,Course,Sponsor,Format,Counts as,Hours,Counted,Note",
    `"2027-01-01","'=1+1","Lee, Wu","In person","Any subject","1.00","1.00",""`,
    `2027-01-04,"Say ""No"", Politely",,Webinar,Ethics,1.00,1.00,`,
    `2027-01-04,"Say ""No"", Politely",,Webinar,Any subject,1.00,1.00,`,
    `2027-01-04,"Say ""No"", Politely",,Webinar,Over a cap,0.25,0.00,`,
  ]
}
