// A course as it's being typed, and the checks that turn it into a real one.
import time { Date }
import unicode
import ./course { Course, Day, Format }
import ./hours { Hours }
import ./license_draft { Problem }
import ./logbook { Logbook, is_same_name }

pub data CourseDraft {
  id: Text,
  title: Text = "",
  sponsor: Text = "",
  taken_on: Day?,
  hours: Hours? = none,
  format: Format = :live,
  subjects: List<Text> = [],
  refused_by: List<Text> = [],
}

pub fn CourseDraft.from_course(take course: Course) -> CourseDraft {
  Course { id, title, sponsor, taken_on, hours, format, subjects, refused_by } = take course
  CourseDraft { id, title, sponsor, taken_on, hours, format, subjects, refused_by }
}

pub fn CourseDraft.set_accepted(edit self, license_id: Str, is_accepted: Bool) {
  @refused_by.retain(id => id != license_id)
  if not is_accepted { @refused_by.push(license_id) }
}

// All of the course that affects a tally, as soon as it has a date and some hours.
pub fn CourseDraft.untitled(self) -> Course? {
  if @hours == 0 { return none }
  Course {
    id: @id,
    title: "",
    taken_on: try @taken_on,
    hours: try @hours,
    format: @format,
    subjects: @subjects,
    refused_by: @refused_by,
  }
}

pub fn CourseDraft.finish(self, book: Logbook, today: Date) -> Course {
  title = unicode.trim(@title)
  if title.is_empty() { fail Problem { message: "Give the course a title." } }
  day = @taken_on else fail Problem { message: "Enter the day that you finished it." }
  if day > today {
    fail Problem { message: "That day hasn't come. Log the course once you've taken it." }
  }

  if book.courses.any(it => it.id != @id and it.taken_on == day and is_same_name(it.title, title)) {
    fail Problem { message: "You've already logged that course on that day." }
  }

  course = @untitled() else fail Problem { message: "Enter the hours that it earned." }
  Course { ..course, title, sponsor: unicode.trim(@sponsor) }
}
