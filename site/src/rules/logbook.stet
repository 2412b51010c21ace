// Everything that the page saves.
import json { Json }
import time { Date }
import ./checks { Problem, is_savable, is_valid_course }
import ./course { Course }
import ./history { History }
import ./hours { Hours }
import ./license { Cycle, License, cycle_of }
import ./spellings { Spellings, is_respelled_course, is_respelled_cycle, is_respelled_license }

part edits/courses, edits/cycles, edits/licenses

// Only this file and its parts can change a Logbook.
pub type Logbook {
  // In the order they were added, which decides ties between deadlines, for the cards and the plan.
  pub readonly licenses: List<License>,
  // In the order they were logged, which decides ties between subjects, and within a day for a cap.
  pub readonly courses: List<Course>,
  // January is 1. At first these are the months of tax season.
  pub readonly busy_months: List<Int> = [2, 3, 4],
  pub readonly is_example: Bool = false,
}
  // No change brings in what a form would refuse, whether it comes from Undo or another tab. A
  // saved log may have faults already, and has to be read so that she can correct them.
  claim every method {
    if checks.all_pass(old @licenses, old @courses) { checks.all_pass(@licenses, @courses) }
  }
  claim every method {
    if has_unique_ids(old self) { has_unique_ids(self) }
  }
  claim every method {
    if spellings.agree(old @licenses, old @courses) { spellings.agree(@licenses, @courses) }
  }

pub Logbook is Json

pub spec fn has_unique_ids(book: Logbook) -> Bool {
  (every at, license in book.licenses {
    every earlier in 0..at { book.licenses[earlier].id != license.id }
  })
    and every at, course in book.courses {
      every earlier in 0..at { book.courses[earlier].id != course.id }
    }
}

pub fn Logbook.new() -> Logbook { Logbook { licenses: [], courses: [] } }

// The same log, with the first spelling of each subject throughout.
pub fn Logbook.respelled(self) -> Logbook {
  claim spellings.agree(result.licenses, result.courses)
  claim result.busy_months == @busy_months, result.is_example == @is_example
  claim result.licenses.size == @licenses.size, result.courses.size == @courses.size
  claim every at, license in result.licenses { is_respelled_license(license, @licenses[at]) }
  claim every at, course in result.courses { is_respelled_course(course, @courses[at]) }

  var known = Spellings([]), licenses = List<License>(), courses = List<Course>()
  for license in @licenses { licenses.push(known.respell_license(license)) }
  for course in @courses { courses.push(known.respell_course(course)) }

  Logbook { ..self, licenses, courses }
}

pub fn Logbook.is_empty(self) -> Bool { @licenses.is_empty() and @courses.is_empty() }

// Each license appears once, and is given the whole log. The nearest deadline comes first.
pub fn Logbook.histories(self) -> List<History> {
  claim is_permutation(result.map(it => it.license), @licenses)
  claim every it in result { history.is_best_in_each(it, @courses) }

  claim identical(result.map(it => it.license), by_deadline(@licenses))
  claim every at in 1..result.size { result[at - 1].license.due_on <= result[at].license.due_on }

  var all = List<History>()
  for license in by_deadline(@licenses) { all.push(History(license, @courses)) }

  all
}

fn by_deadline(licenses: [License]) -> List<License> { licenses.sorted_by(it => it.due_on) }

// Where the license would stand in each cycle if the course were saved.
pub fn Logbook.history_with(self, license: License, course: Course) -> History {
  claim identical(result, History(license, @courses_with(course)))

  History(license, @courses_with(course))
}

pub fn Logbook.set_busy(edit self, month: Int, is_busy: Bool) {
  claim every it: Int {
    @busy_months.has(it) == if it == month { is_busy } else { (old @busy_months).has(it) }
  }

  claim identical(self, Logbook { ..old self, busy_months: @busy_months })

  @busy_months.retain(other => other != month)
  if is_busy { @busy_months.push(month) }
}

pub fn Logbook.set_example(edit self, is_example: Bool) { @is_example = is_example }

fn out_of_date(noun: Str) -> Problem {
  Problem { message: "Another tab has changed this {noun}. Open it again to see what's saved." }
}
