// The checks on a license and on a course. The forms make them, and so does the logbook.
import ./course { Course }
import ./hours { in_hours }
import ./license { License }
import ./names { elective_label, is_blank, is_same_name, over_cap_label }

// What's wrong with a license or a course, as a sentence for the person who can correct it.
pub data Problem { message: Text }

pub spec fn has_valid_terms(license: License) -> Bool {
  license.starts_on <= license.due_on
    and license.required > 0
    and license.minimums.sum(minimum => minimum.hours.units) <= license.required.units
    and every at in 0..license.minimums.size { is_valid_minimum(license, at) }
}

spec fn is_valid_minimum(license: License, at: Int) -> Bool {
  minimum = license.minimums[at]
  not is_blank(minimum.subject)
    and not is_same_name(minimum.subject, elective_label)
    and not is_same_name(minimum.subject, over_cap_label)
    and minimum.hours > 0
    and every other in license.minimums[..at] { not is_same_name(other.subject, minimum.subject) }
}

// One of the others may be the license itself, as it was before an edit.
pub spec fn is_valid_license(license: License, others: [License]) -> Bool {
  is_free_name(license.id, license.name, others) and has_valid_terms(license)
}

spec fn is_free_name(id: Str, name: Str, others: [License]) -> Bool {
  not is_blank(name)
    and every other in others { other.id == id or not is_same_name(other.name, name) }
}

pub spec fn is_valid_course(course: Course, others: [Course]) -> Bool {
  not is_blank(course.title) and course.hours > 0 and every other in others {
    other.id == course.id
      or other.taken_on != course.taken_on
      or not is_same_name(other.title, course.title)
  }
}

pub spec fn all_pass(licenses: [License], courses: [Course]) -> Bool {
  (every license in licenses { is_valid_license(license, licenses) })
    and every course in courses { is_valid_course(course, courses) }
}

pub fn check_license(license: License, others: [License]) {
  claim succeeds == is_valid_license(license, others)

  check_name(license.id, license.name, others)
  check_terms(license)
}

pub fn check_name(id: Str, name: Str, others: [License]) {
  claim succeeds == is_free_name(id, name, others)

  if is_blank(name) { fail Problem { message: "Give the license a name." } }
  if others.any(other => other.id != id and is_same_name(other.name, name)) {
    fail Problem { message: "You already have a license with that name." }
  }
}

pub fn check_terms(license: License) {
  claim succeeds == has_valid_terms(license)

  if license.due_on < license.starts_on {
    fail Problem { message: "The deadline is before the cycle starts." }
  }

  if license.required == 0 {
    fail Problem { message: "Enter the total hours for the cycle." }
  }

  for at, minimum in license.minimums {
    subject = minimum.subject
    if is_blank(subject) { fail Problem { message: "Each minimum needs a subject." } }
    if is_same_name(subject, elective_label) or is_same_name(subject, over_cap_label) {
      fail Problem {
        message: "“{subject}” can't be a minimum. The page works those hours out, so remove that row.",
      }
    }

    if license.minimums[..at].any(other => is_same_name(other.subject, subject)) {
      fail Problem { message: "{subject} is listed twice." }
    }

    if minimum.hours == 0 { fail Problem { message: "Enter the hours for {subject}." } }
  }

  claimed = license.minimums.sum(minimum => minimum.hours.units)
  if claimed > license.required.units {
    fail Problem {
      message: "The minimums add up to {in_hours(claimed)}, which is more than the total.",
    }
  }
}

pub fn check_title(title: Str) {
  if is_blank(title) { fail Problem { message: "Give the course a title." } }
}

pub fn check_course(course: Course, others: [Course]) {
  claim succeeds == is_valid_course(course, others)

  (id, day, title) = (course.id, course.taken_on, course.title)
  check_title(title)
  if others.any(it => it.taken_on == day and it.id != id and is_same_name(it.title, title)) {
    fail Problem { message: "You've already logged that course on that day." }
  }

  if course.hours == 0 { fail Problem { message: "Enter the hours that it earned." } }
}
