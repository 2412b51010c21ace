// Saving a course, deleting it and putting it back.
part of logbook

// Replaces the course that has this id, or else logs a new one. For an edit, `seen` is the course
// as it was when she opened it.
pub fn Logbook.save_course(edit self, course: Course, seen: Course? = none) {
  // Nothing that she hasn't seen is overwritten.
  claim every at, other in old @courses { other == seen or identical(@courses[at], other) }

  spec is_current = every other in old @courses { other.id != course.id or other == seen }
  claim succeeds == (is_current and is_valid_course(course, old @courses))
  claim if fails { identical(self, old self) }

  claim if succeeds {
    any saved in @courses {
      is_respelled_course(saved, course) and @courses == with_course(old @courses, saved)
    }
  }

  claim if succeeds { identical(@courses, (old self).courses_with(course)) }
  claim identical(self, Logbook { ..old self, courses: @courses })

  if @courses.any(other => other.id == course.id and other != seen) { fail out_of_date("course") }
  checks.check_course(course, @courses)
  @courses = @courses_with(course)
}

fn Logbook.respell(self, course: Course) -> Course {
  var known = Spellings.in_log(@licenses, @courses)
  known.respell_course(course)
}

spec fn with_course(courses: [Course], course: Course) -> [Course] {
  at = courses.find_where(other => other.id == course.id) else return courses + [course]
  courses.with_item_at(at, course)
}

fn Logbook.courses_with(self, course: Course) -> List<Course> {
  saved = @respell(course)
  var courses = @courses
  if courses.find_where(other => other.id == saved.id) is some(at) {
    courses[at] = saved
  } else {
    courses.push(saved)
  }

  courses
}

// Returns the course and its position, for Undo.
pub fn Logbook.delete_course(edit self, id: Str) -> (Course, Size)? {
  claim result?.0 == (old @courses).first_where(course => course.id == id)
  claim @courses == (old @courses).filter(course => course.id != id)
  claim identical(self, Logbook { ..old self, courses: @courses })

  at = try @courses.find_where(course => course.id == id)
  deleted = copy @courses[at]
  @courses.retain(course => course.id != id)
  (deleted, at)
}

// A deleted course returns to its old position, so that its hours are placed as they were. It's
// refused if she has logged it again meanwhile.
pub fn Logbook.put_course_back(edit self, course: Course, at: Size) {
  spec is_gone = every other in old @courses { other.id != course.id }
  claim succeeds == (not is_gone or is_valid_course(course, old @courses))
  claim if succeeds and is_gone {
    @courses.size == (old @courses).size + 1
      and is_respelled_course(@courses[min(at, (old @courses).size)], course)
  } else {
    identical(self, old self)
  }

  claim every index, other in old @courses {
    identical(@courses[if succeeds and is_gone and index >= at { index + 1 } else { index }], other)
  }

  claim identical(self, Logbook { ..old self, courses: @courses })

  if @courses.any(other => other.id == course.id) { return }
  checks.check_course(course, @courses)
  @courses.insert(min(at, @courses.size), @respell(course))
}
