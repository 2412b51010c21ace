// The checks on a license, its cycles and a course. The forms make them, and so does the logbook.
import locale
import time { Date }
import ./course { Course }
import ./hours { in_hours }
import ./license { Cycle, License, cycle_of }
import ./names { elective_label, is_blank, is_same_name, over_cap_label }

// What's wrong with a license or a course, as a sentence for the person who can correct it.
pub data Problem { message: Text }

pub spec fn has_valid_terms(cycle: Cycle) -> Bool {
  opaque
  cycle.starts_on <= cycle.due_on
    and cycle.required > 0
    and cycle.minimums.sum(minimum => minimum.hours.units) <= cycle.required.units
    and every at in 0..cycle.minimums.size { is_valid_minimum(cycle, at) }
}

spec fn is_valid_minimum(cycle: Cycle, at: Int) -> Bool {
  minimum = cycle.minimums[at]
  not is_blank(minimum.subject)
    and not is_same_name(minimum.subject, elective_label)
    and not is_same_name(minimum.subject, over_cap_label)
    and minimum.hours > 0
    and every other in cycle.minimums[..at] { not is_same_name(other.subject, minimum.subject) }
}

// The cycle passes the checks, and is clear of the ones on each side of it.
pub spec fn is_valid_cycle(license: License, at: Int) -> Bool {
  cycle = cycle_of(license, at)
  has_valid_terms(cycle)
    and (at == 0 or cycle_of(license, at - 1).due_on < cycle.starts_on)
    and (at == license.kept.size or cycle.due_on < cycle_of(license, at + 1).starts_on)
}

pub spec fn has_valid_cycles(license: License) -> Bool {
  opaque
  every at in 0..=license.kept.size { is_valid_cycle(license, at) }
}

// One of the others may be the license itself, as it was before an edit.
pub spec fn is_valid_license(license: License, others: [License]) -> Bool {
  is_free_name(license.id, license.name, others) and has_valid_cycles(license)
}

pub spec fn is_savable(license: License, saved: [License]) -> Bool {
  is_free_name(license.id, license.name, saved)
    and (has_valid_cycles(license) or any it in saved {
      it.id == license.id and it.kept.size > 0 and not has_valid_cycles(it)
    })
}

pub spec fn is_free_name(id: Str, name: Str, others: [License]) -> Bool {
  not is_blank(name)
    and every other in others { other.id == id or not is_same_name(other.name, name) }
}

pub spec fn is_valid_course(course: Course, others: [Course]) -> Bool {
  not is_blank(course.title) and course.hours > 0 and every other in others {
    other.id == course.id
      or other.taken_on != course.taken_on
      or not is_same_name(other.title, course.title)
  }
}

pub spec fn all_pass(licenses: [License], courses: [Course]) -> Bool {
  (every license in licenses { is_valid_license(license, licenses) })
    and every course in courses { is_valid_course(course, courses) }
}

fn check_license(license: License, others: [License]) {
  claim succeeds == is_valid_license(license, others)

  check_name(license.id, license.name, others)
  check_cycles(license)
}

fn check_cycles(license: License) {
  claim succeeds == has_valid_cycles(license)

  for at in 0..=license.kept.size { check_cycle(license, at) }
}

// A backup may have faults in several cycles of a license, and a form corrects only one. So until
// they're all corrected, it's the form that checks its cycle, and the others may stay as they are.
pub fn check_save(license: License, saved: [License]) {
  claim succeeds == is_savable(license, saved)

  if saved.any(it => it.id == license.id and is_under_repair(it)) {
    check_name(license.id, license.name, saved)
  } else {
    check_license(license, saved)
  }
}

fn is_under_repair(license: License) -> Bool {
  claim result == (license.kept.size > 0 and not has_valid_cycles(license))

  check_cycles(license) catch _ { return not license.kept.is_empty() }
  false
}

pub fn check_name(id: Str, name: Str, others: [License]) {
  claim succeeds == is_free_name(id, name, others)

  if is_blank(name) { fail Problem { message: "Give the license a name." } }
  if others.any(other => other.id != id and is_same_name(other.name, name)) {
    fail Problem { message: "You already have a license with that name." }
  }
}

pub fn check_cycle(license: License, at: Int) {
  require 0 <= at <= license.kept.size
  claim succeeds == is_valid_cycle(license, at)

  cycle = license.cycle(at)
  check_terms(cycle)
  if at > 0 and cycle.starts_on <= license.cycle(at - 1).due_on {
    day = locale.date(license.cycle(at - 1).due_on)
    fail Problem { message: "This cycle has to start after {day}, when the one before it ends." }
  }

  if at < license.kept.size and license.cycle(at + 1).starts_on <= cycle.due_on {
    day = locale.date(license.cycle(at + 1).starts_on)
    fail Problem { message: "This cycle has to end before {day}, when the next one starts." }
  }
}

// A saved log isn't held to this, since it may be the clock that's wrong.
pub fn check_ended(due_on: Date, today: Date) {
  claim succeeds == (due_on < today)

  if due_on >= today {
    fail Problem { message: "A kept cycle's deadline has to be in the past." }
  }
}

fn check_terms(cycle: Cycle) {
  claim succeeds == has_valid_terms(cycle)

  if cycle.due_on < cycle.starts_on {
    fail Problem { message: "The deadline is before the cycle starts." }
  }

  if cycle.required == 0 {
    fail Problem { message: "Enter the total hours for the cycle." }
  }

  for at, minimum in cycle.minimums {
    subject = minimum.subject
    if is_blank(subject) { fail Problem { message: "Each minimum needs a subject." } }
    if is_same_name(subject, elective_label) or is_same_name(subject, over_cap_label) {
      fail Problem {
        message: "“{subject}” can't be a minimum. The page works those hours out, so remove that row.",
      }
    }

    if cycle.minimums[..at].any(other => is_same_name(other.subject, subject)) {
      fail Problem { message: "{subject} is listed twice." }
    }

    if minimum.hours == 0 { fail Problem { message: "Enter the hours for {subject}." } }
  }

  claimed = cycle.minimums.sum(minimum => minimum.hours.units)
  if claimed > cycle.required.units {
    fail Problem {
      message: "The minimums add up to {in_hours(claimed)}, which is more than the total.",
    }
  }
}

pub fn check_title(title: Str) {
  if is_blank(title) { fail Problem { message: "Give the course a title." } }
}

pub fn check_course(course: Course, others: [Course]) {
  claim succeeds == is_valid_course(course, others)

  (id, day, title) = (course.id, course.taken_on, course.title)
  check_title(title)
  if others.any(it => it.taken_on == day and it.id != id and is_same_name(it.title, title)) {
    fail Problem { message: "You've already logged that course on that day." }
  }

  if course.hours == 0 { fail Problem { message: "Enter the hours that it earned." } }
}
