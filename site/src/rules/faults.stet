// What's wrong with a log that didn't come through the forms, such as a backup edited by hand.
import time { Date }
import ./checks
import ./course { Course }
import ./license { License }
import ./logbook { Logbook }
import ./names { name_key }

pub type Item = cycle(license: License, at: Int) | course(Course)
pub data Fault { item: Item, message: Text }

// Of two licenses or courses that clash, the later one is at fault.
pub fn faults_in(book: Logbook) -> List<Fault> {
  claim result.is_empty() == checks.all_pass(book.licenses, book.courses)

  var faults = List<Fault>()
  for at, license in book.licenses {
    invariant faults.is_empty() == checks.all_pass(book.licenses[..at], [])

    faults.append(faults_of(license, book.licenses[..at]))
  }

  var seen = Set<(Date, Text)>()
  for at, course in book.courses {
    invariant every it in book.courses[..at] { seen.has((it.taken_on, name_key(it.title))) }

    // This runs after every change, so a course is only compared with the others if it may clash.
    is_new = seen.add((course.taken_on, name_key(course.title)))
    others = book.courses[..if is_new { 0 } else { at }]
    prove checks.is_valid_course(course, others)
      == checks.is_valid_course(course, book.courses[..at])
    checks.check_course(course, others) catch problem {
      faults.push(Fault { item: :course(course), message: problem.message })
    }
  }

  faults
}

// Two cycles that overlap are both listed, since she may have to correct either.
fn faults_of(license: License, others: [License]) -> List<Fault> {
  claim result.is_empty() == checks.is_valid_license(license, others)

  var faults = List<Fault>()
  for at in 0..=license.kept.size {
    invariant faults.is_empty()
      == ((every done in 0..at { checks.is_valid_cycle(license, done) })
        and (at <= license.kept.size or checks.is_free_name(license.id, license.name, others)))

    {
      if at == license.kept.size { checks.check_name(license.id, license.name, others) }
      checks.check_cycle(license, at)
    } catch problem {
      faults.push(Fault { item: :cycle(license, at), message: problem.message })
    }
  }

  faults
}

// These aren't faults, since it may be the clock that's wrong, or she may have flown west.
pub fn postdated(book: Logbook, today: Date) -> List<Course> {
  book.courses.filter(course => course.taken_on > today)
}
