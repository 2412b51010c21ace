// Everything that the page saves.
import json { Json }
import time { Date }
import ./checks { Problem, is_savable, is_valid_course }
import ./course { Course }
import ./history { History }
import ./hours { Hours }
import ./license { Cycle, License, cycle_of }
import ./spellings { Spellings, is_respelled_course, is_respelled_cycle, is_respelled_license }

// Only this file can change a Logbook.
pub type Logbook {
  // In the order they were added, which decides ties between deadlines, for the cards and the plan.
  pub readonly licenses: List<License>,
  // In the order they were logged, which decides ties between subjects, and within a day for a cap.
  pub readonly courses: List<Course>,
  // January is 1. At first these are the months of tax season.
  pub readonly busy_months: List<Int> = [2, 3, 4],
  pub readonly is_example: Bool = false,
}
  // No change brings in what a form would refuse, whether it comes from Undo or another tab. A
  // saved log may have faults already, and has to be read so that she can correct them.
  claim every method {
    if checks.all_pass(old @licenses, old @courses) { checks.all_pass(@licenses, @courses) }
  }
  claim every method {
    if has_unique_ids(old self) { has_unique_ids(self) }
  }
  claim every method {
    if spellings.agree(old @licenses, old @courses) { spellings.agree(@licenses, @courses) }
  }

pub Logbook is Json

pub spec fn has_unique_ids(book: Logbook) -> Bool {
  (every at, license in book.licenses {
    every earlier in 0..at { book.licenses[earlier].id != license.id }
  })
    and every at, course in book.courses {
      every earlier in 0..at { book.courses[earlier].id != course.id }
    }
}

pub fn Logbook.new() -> Logbook { Logbook { licenses: [], courses: [] } }

pub fn Logbook.respelled(self) -> Logbook {
  claim spellings.agree(result.licenses, result.courses)
  claim result.busy_months == @busy_months, result.is_example == @is_example
  claim result.licenses.size == @licenses.size, result.courses.size == @courses.size
  claim every at, license in result.licenses { is_respelled_license(license, @licenses[at]) }
  claim every at, course in result.courses { is_respelled_course(course, @courses[at]) }

  var known = Spellings([]), licenses = List<License>(), courses = List<Course>()
  for license in @licenses { licenses.push(known.respell_license(license)) }
  for course in @courses { courses.push(known.respell_course(course)) }

  Logbook { ..self, licenses, courses }
}

pub fn Logbook.is_empty(self) -> Bool { @licenses.is_empty() and @courses.is_empty() }

// Each license appears once, and is given the whole log. The nearest deadline comes first.
pub fn Logbook.histories(self) -> List<History> {
  claim is_permutation(result.map(it => it.license), @licenses)
  claim every it in result { history.is_best_in_each(it, @courses) }

  claim identical(result.map(it => it.license), by_deadline(@licenses))
  claim every at in 1..result.size { result[at - 1].license.due_on <= result[at].license.due_on }

  var all = List<History>()
  for license in by_deadline(@licenses) { all.push(History(license, @courses)) }

  all
}

fn by_deadline(licenses: [License]) -> List<License> { licenses.sorted_by(it => it.due_on) }

// Replaces the course that has this id, or else logs a new one. For an edit, `seen` is the course
// as it was when she opened it.
pub fn Logbook.save_course(edit self, course: Course, seen: Course? = none) {
  // Nothing that she hasn't seen is overwritten.
  claim every at, other in old @courses { other == seen or identical(@courses[at], other) }

  spec is_current = every other in old @courses { other.id != course.id or other == seen }
  claim succeeds == (is_current and is_valid_course(course, old @courses))
  claim if fails { identical(self, old self) }

  claim if succeeds {
    any saved in @courses {
      is_respelled_course(saved, course) and @courses == with_course(old @courses, saved)
    }
  }

  claim if succeeds { identical(@courses, (old self).courses_with(course)) }
  claim identical(self, Logbook { ..old self, courses: @courses })

  if @courses.any(other => other.id == course.id and other != seen) { fail out_of_date("course") }
  checks.check_course(course, @courses)
  @courses = @courses_with(course)
}

fn out_of_date(noun: Str) -> Problem {
  Problem { message: "Another tab has changed this {noun}. Open it again to see what's saved." }
}

fn Logbook.respell(self, course: Course) -> Course {
  var known = Spellings.in_log(@licenses, @courses)
  known.respell_course(course)
}

spec fn with_course(courses: [Course], course: Course) -> [Course] {
  at = courses.find_where(other => other.id == course.id) else return courses + [course]
  courses.with_item_at(at, course)
}

fn Logbook.courses_with(self, course: Course) -> List<Course> {
  saved = @respell(course)
  var courses = @courses
  if courses.find_where(other => other.id == saved.id) is some(at) {
    courses[at] = saved
  } else {
    courses.push(saved)
  }

  courses
}

// Where the license would stand in each cycle if the course were saved.
pub fn Logbook.history_with(self, license: License, course: Course) -> History {
  claim identical(result, History(license, @courses_with(course)))

  History(license, @courses_with(course))
}

// Returns the course and its position, for Undo.
pub fn Logbook.delete_course(edit self, id: Str) -> (Course, Size)? {
  claim result?.0 == (old @courses).first_where(course => course.id == id)
  claim @courses == (old @courses).filter(course => course.id != id)
  claim identical(self, Logbook { ..old self, courses: @courses })

  at = try @courses.find_where(course => course.id == id)
  deleted = copy @courses[at]
  @courses.retain(course => course.id != id)
  (deleted, at)
}

// A deleted course returns to its old position, so that its hours are placed as they were. It's
// refused if she has logged it again meanwhile.
pub fn Logbook.put_course_back(edit self, course: Course, at: Size) {
  spec is_gone = every other in old @courses { other.id != course.id }
  claim succeeds == (not is_gone or is_valid_course(course, old @courses))
  claim if succeeds and is_gone {
    @courses.size == (old @courses).size + 1
      and is_respelled_course(@courses[min(at, (old @courses).size)], course)
  } else {
    identical(self, old self)
  }

  claim every index, other in old @courses {
    identical(@courses[if succeeds and is_gone and index >= at { index + 1 } else { index }], other)
  }

  claim identical(self, Logbook { ..old self, courses: @courses })

  if @courses.any(other => other.id == course.id) { return }
  checks.check_course(course, @courses)
  @courses.insert(min(at, @courses.size), @respell(course))
}

pub fn Logbook.save_license(edit self, license: License, seen: License? = none) {
  // Nothing that she hasn't seen is overwritten.
  claim every at, other in old @licenses { other == seen or identical(@licenses[at], other) }

  spec is_current = every other in old @licenses { other.id != license.id or other == seen }
  claim succeeds == (is_current and is_savable(license, old @licenses))
  claim if fails { identical(self, old self) }
  claim if succeeds {
    any saved in @licenses { is_respelled_license(saved, license) }
  }

  claim every at, saved in @licenses { at < (old @licenses).size or saved.id == license.id }

  claim every at, other in old @licenses {
    other.id == license.id or identical(@licenses[at], other)
  }

  claim identical(self, Logbook { ..old self, licenses: @licenses })

  if @licenses.any(other => other.id == license.id and seen != other) {
    fail out_of_date("license")
  }

  saved = @checked(license)
  if @licenses.find_where(other => other.id == license.id) is some(at) {
    @licenses[at] = saved
  } else {
    @licenses.push(saved)
  }
}

// The license with the log's spellings, if it passes the checks.
fn Logbook.checked(self, license: License) -> License {
  claim succeeds == is_savable(license, @licenses)
  claim if succeeds {
    is_respelled_license(result, license) and is_savable(result, @licenses)
  }

  claim if succeeds and spellings.agree(@licenses, @courses) {
    spellings.fits(result, @licenses, @courses)
      and (identical(result, license) or not spellings.fits(license, @licenses, @courses))
  }

  var known = Spellings.in_log(@licenses, @courses)
  saved = known.respell_license(license)
  proof spellings.respelling_alike_changes_nothing(saved, license)
  proof spellings.respelling_keeps_cycles_valid(saved, license)
  checks.check_save(saved, @licenses)
  saved
}

// Returns the license and its position, for Undo. Courses go on naming a deleted license that
// refused them, so that Undo brings all of it back.
pub fn Logbook.delete_license(edit self, id: Str) -> (License, Size)? {
  claim result?.0 == (old @licenses).first_where(license => license.id == id)
  claim identical(@licenses, (old @licenses).filter(license => license.id != id))
  claim if result is some((license, at)) and has_unique_ids(old self) {
    at < (old @licenses).size
      and identical(license, (old @licenses)[at])
      and identical(@licenses, (old @licenses).without(at))
  }

  claim identical(self, Logbook { ..old self, licenses: @licenses })

  at = try @licenses.find_where(license => license.id == id)
  deleted = copy @licenses[at]
  @licenses.retain(license => license.id != id)
  (deleted, at)
}

// A deleted license returns to its old position, so that the cards and the plan are as they were.
// It's refused if another tab has saved it meanwhile.
pub fn Logbook.put_license_back(edit self, license: License, at: Size) {
  spec is_gone = every other in old @licenses { other.id != license.id }
  claim succeeds == (is_gone and checks.is_valid_license(license, old @licenses))
  claim if succeeds {
    @licenses.size == (old @licenses).size + 1
      and is_respelled_license(@licenses[min(at, (old @licenses).size)], license)
  } else {
    identical(self, old self)
  }

  claim if succeeds
      and spellings.agree(old @licenses, @courses)
      and spellings.fits(license, old @licenses, @courses) {
    identical(@licenses[min(at, (old @licenses).size)], license)
  }

  claim every index, other in old @licenses {
    identical(@licenses[if succeeds and index >= at { index + 1 } else { index }], other)
  }

  claim identical(self, Logbook { ..old self, licenses: @licenses })

  if @licenses.any(other => other.id == license.id) { fail out_of_date("license") }
  @licenses.insert(min(at, @licenses.size), @checked(license))
}

// If the current cycle goes, the newest kept one takes its place. `seen` is the license as it was
// when she chose the cycle.
pub fn Logbook.remove_cycle(edit self, seen: License, at: Int) {
  require seen.kept.size > 0, 0 <= at <= seen.kept.size
  claim if succeeds { (old @licenses).has(seen) } else { identical(self, old self) }
  claim identical(self, Logbook { ..old self, licenses: @licenses })

  claim if succeeds {
    any saved in @licenses {
      saved.id == seen.id
        and saved.kept.size == seen.kept.size - 1
        and every it in 0..seen.kept.size {
          is_respelled_cycle(cycle_of(saved, it), cycle_of(seen, if it < at { it } else { it + 1 }))
        }
    }
  }

  var cycles = seen.cycles()
  _ = cycles.remove(at)
  @save_cycles(seen, cycles)
}

// A removed cycle goes back by its dates, among the cycles that its license has by now.
pub fn Logbook.put_cycle_back(edit self, id: Str, cycle: Cycle, today: Date) {
  claim if fails { identical(self, old self) }
  claim identical(self, Logbook { ..old self, licenses: @licenses })

  saved = copy @licenses.first_where(license => license.id == id)
    else fail Problem { message: "Its license has been deleted." }
  var cycles = saved.cycles()
  at = cycles.count(other => other.starts_on < cycle.starts_on)
  cycles.insert(at, cycle)
  checks.check_cycle(License.from_cycles(id, saved.name, cycles), at)

  // Either this cycle is kept, or it's the newest, and the one that was current is.
  checks.check_ended(cycles[min(at, saved.kept.size)].due_on, today)
  @save_cycles(saved, cycles)
}

// Records how much of a kept cycle's shortfall she has settled with the board. 0 unmarks it.
pub fn Logbook.settle(edit self, seen: License, at: Int, settled: Hours) {
  require 0 <= at < seen.kept.size
  claim if succeeds { (old @licenses).has(seen) } else { identical(self, old self) }
  claim identical(self, Logbook { ..old self, licenses: @licenses })

  var cycles = seen.cycles()
  cycles[at].settled = settled
  @save_cycles(seen, cycles)
}

// Unlike a form's Save, this doesn't bring back a license that another tab has deleted.
fn Logbook.save_cycles(edit self, seen: License, cycles: [Cycle]) {
  if not @licenses.has(seen) { fail out_of_date("license") }
  @save_license(License.from_cycles(seen.id, seen.name, cycles), seen: copy seen)
}

pub fn Logbook.set_busy(edit self, month: Int, is_busy: Bool) {
  claim every it: Int {
    @busy_months.has(it) == if it == month { is_busy } else { (old @busy_months).has(it) }
  }

  claim identical(self, Logbook { ..old self, busy_months: @busy_months })

  @busy_months.retain(other => other != month)
  if is_busy { @busy_months.push(month) }
}

pub fn Logbook.set_example(edit self, is_example: Bool) { @is_example = is_example }
