import ./faults
import ./samples {
  SmallCourse, SmallLicense, course_of, license_for, license_with, saved_log, year_of,
}

test "saving a course again replaces it where it was" {
  var book = Logbook()
  for course in [course_of(1, ["Tax"]), course_of(2, ["Ethics"])] { book.save_course(course) }

  book.save_course(course_of(3, ["Tax"]), seen: course_of(1, ["Tax"]))
  expect book.courses == [course_of(3, ["Tax"]), course_of(2, ["Ethics"])]
}

test "a subject has one spelling" {
  expect tidy_subjects([" ethics ", "ETHICS", " ", "Yellow Book "], ["Ethics"])
    == ["Ethics", "Yellow Book"]

  book = Logbook { licenses: [license_for(9, [("FRAUD", 1)])], courses: [course_of(1, ["Crypto"])] }
  expect book.subjects()
    == ["FRAUD", "Crypto", "Accounting", "Auditing", "Ethics", "Taxes", "Technology"]
}

test "a backup from the first release is read in full" {
  text = `{"licenses":[{"id":"cpa","name":"CPA","starts_on":"2027-01-01","due_on":"2027-12-31",`
    + `"required":9.00,"minimums":[{"subject":"Tax","hours":2.00}],"caps":[["webinar",1.50]]}],`
    + `"courses":[{"id":"Webinar Tax","title":"Webinar Tax","sponsor":"Guild","taken_on":"2027-01-04",`
    + `"hours":2.25,"format":"webinar","subjects":["Tax"],"refused_by":["ea"]}],`
    + `"busy_months":[9],"is_example":true}`
  expect read(text) == Logbook {
    licenses: [license_for(9, [("Tax", 2)], [(:webinar, 1.5)])],
    courses: [
      Course { ..course_of(2.25, ["Tax"], :webinar), sponsor: "Guild", refused_by: ["ea"] },
    ],
    busy_months: [9],
    is_example: true,
  }
}

test "a saved log takes its first license's spelling" {
  other = License { ..license_for(4, [("ETHICS ", 4)]), id: "other", name: "Other" }
  text = saved_log([license_for(4, [("Ethics", 4)]), other], [course_of(3, ["ethics"])])
  book = read(text) else panic("it can be read")
  expect book.required_subjects() == ["Ethics", "Ethics"]
  expect book.histories().map(it => it.current().shortfall) == [100, 100]
}

test "a kept cycle's subjects are offered, and have the log's one spelling" {
  kept = year_of(2026, 9, [("ethics", 1), ("Yellow Book", 1)])
  license = license_with([kept, year_of(2027, 9, [("Ethics", 1)])])
  book = read(saved_log([license], [course_of(3, ["yellow book"])])) else panic("it can be read")
  expect book.required_subjects() == ["Ethics", "Ethics", "Yellow Book"]
  expect book.courses[0].subjects == ["Yellow Book"]
}

// With only three, ids and names often clash.
type Label = one | two | three

type Step =
  | save_course(id: Label, title: Label, small: SmallCourse, is_shouted: Bool)
  | save_license(id: Label, name: Label, rules: SmallLicense)
  | delete_course(id: Label)
  | delete_license(id: Label)
  | undo

fn take_step(edit book: Logbook, edit deleted: List<(Course, Size)>, step: Step) {
  match step {
    :save_course(id, title, small, is_shouted) => {
      course = small.course()
      subjects = course.subjects.map(it => if is_shouted { it.upper_ascii() } else { it })
      seen = copy book.courses.first_where(it => it.id == id.name)
      book.save_course(Course { ..course, id: id.name, title: title.name, subjects }, seen: seen)
    }
    :save_license(id, name, rules) => {
      seen = copy book.licenses.first_where(it => it.id == id.name)
      book.save_license(License { ..rules.license(), id: id.name, name: name.name }, seen: seen)
    }
    :delete_course(id) => if book.delete_course(id.name) is some(gone) { deleted.push(gone) }
    :delete_license(id) => _ = book.delete_license(id.name)
    :undo => if deleted.pop() is some((course, at)) { book.put_back(course, at) }
  }
}

test "whatever she does, the log has no faults, and reads back as it was" (steps: [Step; 12]) {
  var book = Logbook(), deleted = List<(Course, Size)>()
  for step in steps {
    before = copy book
    take_step(edit book, edit deleted, step) catch _ { expect book == before }
    expect faults.faults_in(book).is_empty()
    expect read(json.encode(book)) == book

    // Undo logs a course in the middle, where the promise is proved for one at the end.
    if step is :undo {
      for at, it in book.histories() {
        earlier = before.histories()[at].cycles
        for cycle, standing in it.cycles { expect standing.shortfall <= earlier[cycle].shortfall }
      }
    }
  }
}
