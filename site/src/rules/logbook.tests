import messages
import ./faults
import ./samples { SmallCourse, SmallCycle, course_of, license_with, year_of }
import ./saved_text

with Intl = messages.English {}

test "saving a course again replaces it where it was" {
  var book = Logbook()
  for course in [course_of(1, ["Tax"]), course_of(2, ["Ethics"])] { book.save_course(course) }

  book.save_course(course_of(3, ["Tax"]), seen: course_of(1, ["Tax"]))
  expect book.courses == [course_of(3, ["Tax"]), course_of(2, ["Ethics"])]
}

// With only three, ids and names often clash.
type Label = one | two | three

type Step =
  | save_course(id: Label, title: Label, small: SmallCourse, is_shouted: Bool)
  | save_license(id: Label, name: Label, rules: SmallCycle)
  | delete_course(id: Label)
  | delete_license(id: Label)
  | undo
  | add_cycle(id: Label, year: Year, rules: SmallCycle, is_shouted: Bool)
  | remove_cycle(id: Label, at: u8)

type Year = Int where 2024 <= it <= 2029

fn take_step(edit book: Logbook, edit deleted: List<(Course, Size)>, step: Step) {
  match step {
    :save_course(id, title, small, is_shouted) => {
      course = small.course()
      subjects = course.subjects.map(it => if is_shouted { it.upper_ascii() } else { it })
      seen = copy book.courses.first_where(it => it.id == id.name)
      book.save_course(Course { ..course, id: id.name, title: title.name, subjects }, seen: seen)
    }
    :save_license(id, name, rules) => {
      seen = copy book.licenses.first_where(it => it.id == id.name)
      book.save_license(License(id.name, name.name, [], rules.cycle()), seen: seen)
    }
    :delete_course(id) => if book.delete_course(id.name) is some(gone) { deleted.push(gone) }
    :delete_license(id) => _ = book.delete_license(id.name)
    :undo => if deleted.pop() is some((course, at)) { book.put_course_back(course, at) }
    :add_cycle(id, year, rules, is_shouted) => {
      var cycle = Cycle { ..year_of(year, 20), minimums: rules.cycle().minimums }
      for edit it in cycle.minimums {
        if is_shouted { it.subject = it.subject.upper_ascii() }
      }

      book.put_cycle_back(id.name, cycle, samples.day("2029-01-01"))
    }
    :remove_cycle(id, at) => {
      seen = copy book.licenses.first_where(it => it.id == id.name and it.kept.size > 0) else return
      book.remove_cycle(seen, Int(at) % (seen.kept.size + 1))
    }
  }
}

test "whatever she does, the log has no faults, and reads back as it was" (steps: [Step; 12]) {
  var book = Logbook(), deleted = List<(Course, Size)>()
  for step in steps {
    before = copy book
    take_step(edit book, edit deleted, step) catch _ { expect book == before }
    expect faults.faults_in(book).is_empty()
    expect saved_text.read(json.encode(book)) == book

    // Undo logs a course in the middle, where the promise is proved for one at the end.
    if step is :undo {
      for at, it in book.histories() {
        earlier = before.histories()[at].cycles
        for cycle, standing in it.cycles { expect standing.shortfall <= earlier[cycle].shortfall }
      }
    }
  }
}

fn book_with(cycles: [Cycle]) -> Logbook {
  Logbook { licenses: [license_with(cycles)], courses: [course_of(1)] }
}

test "any two cycles can be removed, and put back in either order" {
  cycles = List.filled_by(4, at => year_of(2024 + at, 20))
  var book = book_with(cycles), removed = List<Cycle>()
  for at in [each(0..4), each(0..3)] {
    seen = copy book.licenses[0]
    removed.push(seen.cycle(at))
    book.remove_cycle(seen, at)
    expect book == book_with(cycles.filter(cycle => not removed.has(cycle)))
  }

  if each(true, false) { removed.reverse() }
  for cycle in removed { book.put_cycle_back("cpa", cycle, samples.day("2027-01-01")) }
  expect book == book_with(cycles)
}

test "putting back a later cycle doesn't keep one that hasn't ended" {
  var book = book_with([year_of(2027, 20)])
  expect book.put_cycle_back("cpa", year_of(2028, 20), samples.day("2027-12-31")) fails Problem {
    message: "A kept cycle's deadline has to be in the past.",
  }
}
