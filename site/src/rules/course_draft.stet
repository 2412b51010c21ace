// A course as it's being typed, and the checks that turn it into a real one.
import time { Date }
import unicode
import ./checks { Problem }
import ./course { Course, Day, Format }
import ./hours { Hours }
import ./logbook { Logbook }
import ./spellings

pub data CourseDraft {
  id: Text,
  title: Text = "",
  sponsor: Text = "",
  taken_on: Day?,
  hours: Hours? = none,
  format: Format = :live,
  subjects: List<Text> = [],
  refused_by: List<Text> = [],
  // The saved course, as it was when she opened it.
  seen: Course? = none,
}

pub fn CourseDraft.from_course(course: Course) -> CourseDraft {
  Course { id, title, sponsor, taken_on, hours, format, subjects, refused_by } = course

  // A backup may list one subject twice.
  once_each = spellings.once_each(subjects)
  CourseDraft {
    id,
    title,
    sponsor,
    taken_on,
    hours,
    format,
    subjects: once_each,
    refused_by,
    seen: course,
  }
}

pub fn CourseDraft.set_accepted(edit self, license_id: Str, is_accepted: Bool) {
  claim every id: Text {
    @refused_by.has(id)
      == if id == license_id { not is_accepted } else { (old @refused_by).has(id) }
  }

  @refused_by.retain(id => id != license_id)
  if not is_accepted { @refused_by.push(license_id) }
}

// All of the course that affects a tally, as soon as it has a date and some hours.
pub fn CourseDraft.untitled(self) -> Course? {
  course = @as_course(try @taken_on)
  if course.hours == 0 { none } else { Course { ..course, title: "", sponsor: "" } }
}

fn CourseDraft.as_course(self, taken_on: Day) -> Course {
  Course {
    id: @id,
    title: unicode.trim(@title),
    sponsor: unicode.trim(@sponsor),
    taken_on,
    hours: @hours else 0,
    format: @format,
    subjects: @subjects,
    refused_by: @refused_by,
  }
}

pub fn CourseDraft.finish(self, book: Logbook, today: Date) -> Course {
  claim if succeeds {
    checks.is_valid_course(result, book.courses) and result.taken_on <= today
  }

  checks.check_title(@title)
  day = @taken_on else fail Problem { message: "Enter the day that you finished it." }
  if day > today {
    fail Problem { message: "That day hasn't come. Log the course once you've taken it." }
  }

  course = @as_course(day)
  checks.check_course(course, book.courses)
  course
}
