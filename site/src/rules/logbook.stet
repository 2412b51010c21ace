// Everything that the page saves.
import json { Json }
import unicode
import ./course { Course }
import ./license { License }
import ./names { is_same_name }
import ./standing { Standing }

const usual_subjects: List<Text> = [
  "Accounting", "Auditing", "Ethics", "Fraud", "Taxes", "Technology",
]

pub data Logbook is Json {
  licenses: List<License>,
  // In the order they were logged, which decides ties between subjects.
  courses: List<Course>,
  // January is 1. At first these are the months of tax season.
  busy_months: List<Int> = [2, 3, 4],
  is_example: Bool = false,
}

pub fn Logbook.new() -> Logbook { Logbook { licenses: [], courses: [] } }

// A file may have been edited by hand, and a repeated id would count one course twice.
pub fn read_backup(text: Str) -> Logbook? {
  book = try json.try_decode<Logbook>(text)
  ids = book.licenses.map(license => license.id) + book.courses.map(course => course.id)
  if Set.of(ids).size == ids.size { book } else { none }
}

pub fn Logbook.is_empty(self) -> Bool { @licenses.is_empty() and @courses.is_empty() }

// The nearest deadline comes first.
pub fn Logbook.standings(self) -> List<Standing> {
  @licenses.sorted_by(license => license.due_on).map(license => Standing(license, @courses))
}

// Replaces the course that has this id, or else logs a new one.
pub fn Logbook.save_course(edit self, course: Course) {
  // This is the longer log of `promises.logging_never_grows_a_shortfall`.
  claim if every other in old @courses { other.id != course.id } {
    @courses == old @courses + [course]
  }

  claim identical(@licenses, old @licenses)

  if @courses.find_where(other => other.id == course.id) is some(at) {
    @courses[at] = course
  } else {
    @courses.push(course)
  }
}

// Where the license would stand if the course were saved.
pub fn Logbook.standing_with(self, license: License, course: Course) -> Standing {
  var trial = copy self
  trial.save_course(course)
  Standing(license, trial.courses)
}

// A deleted course returns to its old position, so that its hours are placed as they were.
pub fn Logbook.put_back(edit self, course: Course, at: Size) {
  if not @courses.any(other => other.id == course.id) {
    @courses.insert(min(at, @courses.size), course)
  }
}

pub fn Logbook.save_license(edit self, license: License) {
  if @licenses.find_where(other => other.id == license.id) is some(at) {
    @licenses[at] = license
  } else {
    @licenses.push(license)
  }
}

pub fn Logbook.set_busy(edit self, month: Int, is_busy: Bool) {
  @busy_months.retain(other => other != month)
  if is_busy { @busy_months.push(month) }
}

pub fn Logbook.required_subjects(self) -> List<Text> {
  @licenses.flat_map(license => license.minimums.map(minimum => minimum.subject))
}

// The subjects to offer, beginning with those that some license requires.
pub fn Logbook.subjects(self) -> List<Text> {
  logged = @courses.flat_map(course => course.subjects)
  tidy_subjects(@required_subjects() + logged + usual_subjects, [])
}

// The rules compare subjects exactly, so a typed "ethics " has to become the known "Ethics".
pub fn spelling(typed: Str, known: [Text]) -> Text {
  known.first_where(subject => is_same_name(subject, typed)) else unicode.trim(typed)
}

// Respells the subjects, and drops those that are blank or repeated.
pub fn tidy_subjects(typed: [Text], known: [Text]) -> List<Text> {
  var seen = Set<Text>(), subjects = List<Text>()
  for subject in typed {
    key = unicode.name_key(subject)
    if key.is_empty() or seen.has(key) { continue }
    seen.add(key)
    subjects.push(spelling(subject, known))
  }

  subjects
}
