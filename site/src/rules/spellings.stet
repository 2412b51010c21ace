// The rules compare subjects exactly, so a logbook has to spell each in just one way.
import ./checks
import ./course { Course }
import ./license { Cycle, License, Minimum, cycle_of }
import ./names { is_same_name }

pub spec fn mentions(licenses: [License], courses: [Course], subject: Text) -> Bool {
  (any license in licenses { requires(license, subject) })
    or any course in courses { course.subjects.has(subject) }
}

spec fn requires(license: License, subject: Text) -> Bool {
  (any minimum in license.minimums { minimum.subject == subject }) or any cycle in license.kept {
    any minimum in cycle.minimums { minimum.subject == subject }
  }
}

pub spec fn agree(licenses: [License], courses: [Course]) -> Bool {
  every a: Text {
    every b: Text {
      if mentions(licenses, courses, a) and mentions(licenses, courses, b) and is_same_name(a, b) {
        a == b
      }
    }
  }
}

// The license spells each of its subjects in one way, which is the log's if that has one.
pub spec fn fits(license: License, licenses: [License], courses: [Course]) -> Bool {
  every a: Text {
    every b: Text {
      if requires(license, a)
          and (requires(license, b) or mentions(licenses, courses, b))
          and is_same_name(a, b) {
        a == b
      }
    }
  }
}

// The first spelling of each subject that it has been shown.
pub type Spellings { pub readonly known: List<Text> }
  claim every a in @known {
    every b in @known {
      if is_same_name(a, b) { a == b }
    }
  }

pub fn Spellings.new(licenses: [License], courses: [Course]) -> Spellings {
  claim if agree(licenses, courses) {
    every subject: Text {
      result.known.has(subject) == mentions(licenses, courses, subject)
    }
  }

  var spellings = Spellings { known: [] }
  for subject in subjects_in(licenses, courses) { _ = spellings.settle(subject) }

  spellings
}

fn subjects_in(licenses: [License], courses: [Course]) -> List<Text> {
  claim every subject: Text { result.has(subject) == mentions(licenses, courses, subject) }

  licenses.flat_map(license => subjects_of(license)) + courses.flat_map(course => course.subjects)
}

// The subjects of the license's minimums, in all its cycles.
pub fn subjects_of(license: License) -> List<Text> {
  claim every subject: Text { result.has(subject) == requires(license, subject) }

  license.minimums.map(minimum => minimum.subject)
    + license.kept.flat_map(cycle => cycle.minimums.map(minimum => minimum.subject))
}

fn Spellings.settle(edit self, subject: Text) -> Text {
  claim is_same_name(result, subject), (old @known).has(result) or result == subject
  claim every other: Text {
    @known.has(other) == ((old @known).has(other) or other == result)
  }

  if @known.has(subject) { return subject }
  if @known.first_where(other => is_same_name(other, subject)) is some(first) { return first }
  @known.push(subject)
  subject
}

pub spec fn is_respelled_course(after: Course, before: Course) -> Bool {
  identical(after, Course { ..before, subjects: after.subjects })
    and after.subjects.size == before.subjects.size
    and every at, subject in after.subjects { is_same_name(subject, before.subjects[at]) }
}

pub fn Spellings.respell_course(edit self, course: Course) -> Course {
  claim is_respelled_course(result, course)
  claim every subject in result.subjects { @known.has(subject) }
  claim every subject in old @known { @known.has(subject) }

  var subjects = List<Text>()
  for subject in course.subjects { subjects.push(@settle(subject)) }

  Course { ..course, subjects }
}

pub spec fn is_respelled_cycle(after: Cycle, before: Cycle) -> Bool {
  identical(after, Cycle { ..before, minimums: after.minimums })
    and after.minimums.size == before.minimums.size
    and every at, minimum in after.minimums {
      minimum.hours == before.minimums[at].hours
        and is_same_name(minimum.subject, before.minimums[at].subject)
    }
}

fn Spellings.respell_cycle(edit self, cycle: Cycle) -> Cycle {
  claim is_respelled_cycle(result, cycle)
  claim every subject in @known {
    (old @known).has(subject) or any it in cycle.minimums { it.subject == subject }
  }

  claim every minimum in result.minimums { @known.has(minimum.subject) }
  claim every subject in old @known { @known.has(subject) }

  var minimums = List<Minimum>()
  for minimum in cycle.minimums {
    minimums.push(Minimum { ..minimum, subject: @settle(minimum.subject) })
  }

  Cycle { ..cycle, minimums }
}

pub spec fn is_respelled_license(after: License, before: License) -> Bool {
  after.id == before.id
    and after.name == before.name
    and after.kept.size == before.kept.size
    and every at in 0..=after.kept.size {
      is_respelled_cycle(cycle_of(after, at), cycle_of(before, at))
    }
}

pub fn Spellings.respell_license(edit self, license: License) -> License {
  claim is_respelled_license(result, license)
  claim every subject in @known { (old @known).has(subject) or requires(license, subject) }
  claim every subject: Text {
    if requires(result, subject) { @known.has(subject) }
  }

  claim every subject in old @known { @known.has(subject) }

  current = @respell_cycle(license.current())
  var kept = List<Cycle>()
  for cycle in license.kept { kept.push(@respell_cycle(cycle)) }

  License(license.id, license.name, kept, current)
}

pub proof fn respelling_keeps_cycles_valid(after: License, before: License) {
  require is_respelled_license(after, before)
  claim checks.has_valid_cycles(after) == checks.has_valid_cycles(before)

  prove every at in 0..=after.kept.size {
    checks.is_valid_cycle(after, at) == checks.is_valid_cycle(before, at)
  } by {
    respelling_keeps_terms_valid(cycle_of(after, at), cycle_of(before, at))
  }
}

proof fn respelling_keeps_terms_valid(after: Cycle, before: Cycle) {
  require is_respelled_cycle(after, before)
  claim checks.has_valid_terms(after) == checks.has_valid_terms(before)
}

pub proof fn respelling_alike_changes_nothing(after: License, before: License) {
  require is_respelled_license(after, before)
  claim identical(after, before) or any a: Text {
    any b: Text {
      requires(after, a) and requires(before, b) and is_same_name(a, b) and a != b
    }
  }
}
