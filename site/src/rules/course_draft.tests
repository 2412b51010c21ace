import ./samples { course_of, day }

test "a course that's opened and saved again is unchanged" {
  format = Format.all[each(0..4)]
  course = Course {
    ..course_of(1.25, ["Tax", "Ethics"], format),
    sponsor: "Guild",
    refused_by: ["ea"],
  }

  expect CourseDraft.from_course(course).finish(Logbook(), course.taken_on) == course
}

test "a title and a sponsor are trimmed, and a day is needed" {
  today = day("2027-01-08")
  draft = CourseDraft { id: "a", title: " Leases ", sponsor: " Guild ", taken_on: today, hours: 1 }
  course = draft.finish(Logbook(), today)
  expect course.title == "Leases" and course.sponsor == "Guild"
  expect CourseDraft { ..draft, taken_on: none }.finish(Logbook(), today) fails Problem {
    message: "Enter the day that you finished it.",
  }
}
