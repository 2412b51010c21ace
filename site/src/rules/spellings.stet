// The rules compare subjects exactly, so a logbook has to spell each in just one way.
import unicode
import ./checks
import ./course { Course }
import ./license { Cycle, License, Minimum, cycle_of }
import ./names { is_blank, is_same_name, name_key }

pub spec fn mentions(licenses: [License], courses: [Course], subject: Text) -> Bool {
  (any license in licenses { requires(license, subject) })
    or any course in courses { course.subjects.has(subject) }
}

spec fn requires(license: License, subject: Text) -> Bool {
  (any minimum in license.minimums { minimum.subject == subject }) or any cycle in license.kept {
    any minimum in cycle.minimums { minimum.subject == subject }
  }
}

pub spec fn agree(licenses: [License], courses: [Course]) -> Bool {
  every a: Text {
    every b: Text {
      if mentions(licenses, courses, a) and mentions(licenses, courses, b) and is_same_name(a, b) {
        a == b
      }
    }
  }
}

// The license spells each of its subjects in one way, which is the log's if that has one.
pub spec fn fits(license: License, licenses: [License], courses: [Course]) -> Bool {
  every a: Text {
    every b: Text {
      if requires(license, a)
          and (requires(license, b) or mentions(licenses, courses, b))
          and is_same_name(a, b) {
        a == b
      }
    }
  }
}

// The first spelling of each subject that it has been shown, in the order that they came.
pub type Spellings { pub readonly known: List<Text> = [], by_key: Map<Text, Text> = Map() }
  claim every a in @known {
    every b in @known {
      if is_same_name(a, b) { a == b }
    }
  }
  // The map has just the known subjects, each under its key.
  claim every subject in @known { name_key(subject) returns _ }
  claim every subject in @known { @by_key.get(name_key(subject)) == subject }
  claim every key, subject in @by_key { key == name_key(subject) and @known.has(subject) }

pub fn Spellings.new(subjects: [Text]) -> Spellings {
  claim every subject in result.known { subjects.has(subject) }
  claim every subject in subjects {
    any first in result.known { is_same_name(first, subject) }
  }

  var spellings = Spellings {}
  for at, subject in subjects {
    invariant every done in subjects[..at] {
      any first in spellings.known { is_same_name(first, done) }
    }

    _ = spellings.adopt(subject)
  }

  spellings
}

pub fn Spellings.in_log(licenses: [License], courses: [Course]) -> Spellings {
  claim if agree(licenses, courses) {
    every subject: Text {
      result.known.has(subject) == mentions(licenses, courses, subject)
    }
  }

  Spellings(subjects_in(licenses, courses))
}

fn subjects_in(licenses: [License], courses: [Course]) -> List<Text> {
  claim every subject: Text { result.has(subject) == mentions(licenses, courses, subject) }

  licenses.flat_map(license => subjects_of(license)) + courses.flat_map(course => course.subjects)
}

// The subjects of the license's minimums, in all its cycles.
pub fn subjects_of(license: License) -> List<Text> {
  claim every subject: Text { result.has(subject) == requires(license, subject) }

  license.minimums.map(minimum => minimum.subject)
    + license.kept.flat_map(cycle => cycle.minimums.map(minimum => minimum.subject))
}

// Returns the first spelling of this subject, which is this one if it's new.
fn Spellings.adopt(edit self, subject: Text) -> Text {
  claim is_same_name(result, subject), (old @known).has(result) or result == subject
  claim every other: Text {
    @known.has(other) == ((old @known).has(other) or other == result)
  }

  if @known.has(subject) { return subject }
  key = name_key(subject)
  if @by_key.get(key) is some(first) { return first }
  @by_key[key] = subject
  @known.push(subject)
  subject
}

// In a form, a typed "ethics " becomes the known "Ethics".
pub fn Spellings.spell(self, typed: Str) -> Text {
  @by_key.get(name_key(typed)) else unicode.trim(typed)
}

// Spells each of a form's subjects, and drops those that are blank or repeated.
pub fn Spellings.tidy(self, typed: [Text]) -> List<Text> {
  once_each(typed).map(subject => @spell(subject))
}

// The first spelling of each subject that isn't blank.
pub fn once_each(subjects: [Text]) -> List<Text> {
  Spellings(subjects).known.filter(subject => not is_blank(subject))
}

pub spec fn is_respelled_course(after: Course, before: Course) -> Bool {
  identical(after, Course { ..before, subjects: after.subjects })
    and after.subjects.size == before.subjects.size
    and every at, subject in after.subjects { is_same_name(subject, before.subjects[at]) }
}

pub fn Spellings.respell_course(edit self, course: Course) -> Course {
  claim is_respelled_course(result, course)
  claim every subject in result.subjects { @known.has(subject) }
  claim every subject in old @known { @known.has(subject) }

  var subjects = List<Text>()
  for subject in course.subjects { subjects.push(@adopt(subject)) }

  Course { ..course, subjects }
}

pub spec fn is_respelled_cycle(after: Cycle, before: Cycle) -> Bool {
  identical(after, Cycle { ..before, minimums: after.minimums })
    and after.minimums.size == before.minimums.size
    and every at, minimum in after.minimums {
      minimum.hours == before.minimums[at].hours
        and is_same_name(minimum.subject, before.minimums[at].subject)
    }
}

fn Spellings.respell_cycle(edit self, cycle: Cycle) -> Cycle {
  claim is_respelled_cycle(result, cycle)
  claim every subject in @known {
    (old @known).has(subject) or any it in cycle.minimums { it.subject == subject }
  }

  claim every minimum in result.minimums { @known.has(minimum.subject) }
  claim every subject in old @known { @known.has(subject) }

  var minimums = List<Minimum>()
  for minimum in cycle.minimums {
    minimums.push(Minimum { ..minimum, subject: @adopt(minimum.subject) })
  }

  Cycle { ..cycle, minimums }
}

pub spec fn is_respelled_license(after: License, before: License) -> Bool {
  after.id == before.id
    and after.name == before.name
    and after.kept.size == before.kept.size
    and every at in 0..=after.kept.size {
      is_respelled_cycle(cycle_of(after, at), cycle_of(before, at))
    }
}

pub fn Spellings.respell_license(edit self, license: License) -> License {
  claim is_respelled_license(result, license)
  claim every subject in @known { (old @known).has(subject) or requires(license, subject) }
  claim every subject: Text {
    if requires(result, subject) { @known.has(subject) }
  }

  claim every subject in old @known { @known.has(subject) }

  current = @respell_cycle(license.current())
  var kept = List<Cycle>()
  for cycle in license.kept { kept.push(@respell_cycle(cycle)) }

  License(license.id, license.name, kept, current)
}

pub proof fn respelling_keeps_cycles_valid(after: License, before: License) {
  require is_respelled_license(after, before)
  claim checks.has_valid_cycles(after) == checks.has_valid_cycles(before)

  prove every at in 0..=after.kept.size {
    checks.is_valid_cycle(after, at) == checks.is_valid_cycle(before, at)
  } by {
    respelling_keeps_terms_valid(cycle_of(after, at), cycle_of(before, at))
  }
}

proof fn respelling_keeps_terms_valid(after: Cycle, before: Cycle) {
  require is_respelled_cycle(after, before)
  claim checks.has_valid_terms(after) == checks.has_valid_terms(before)
}

pub proof fn respelling_alike_changes_nothing(after: License, before: License) {
  require is_respelled_license(after, before)
  claim identical(after, before) or any a: Text {
    any b: Text {
      requires(after, a) and requires(before, b) and is_same_name(a, b) and a != b
    }
  }
}
