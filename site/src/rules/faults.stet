// What's wrong with a log that didn't come through the forms, such as a backup edited by hand.
import time { Date }
import ./checks
import ./course { Course }
import ./license { License }
import ./logbook { Logbook }

pub type Item = license(License) | course(Course)
pub data Fault { item: Item, message: Text }

// Of two that clash, the later one is at fault.
pub fn faults_in(book: Logbook) -> List<Fault> {
  claim result.is_empty() == checks.all_pass(book.licenses, book.courses)

  var faults = List<Fault>()
  for at, license in book.licenses {
    checks.check_license(license, book.licenses[..at]) catch problem {
      faults.push(Fault { item: :license(license), message: problem.message })
    }
  }

  for at, course in book.courses {
    checks.check_course(course, book.courses[..at]) catch problem {
      faults.push(Fault { item: :course(course), message: problem.message })
    }
  }

  faults
}

// These aren't faults, since it may be the clock that's wrong, or she may have flown west.
pub fn postdated(book: Logbook, today: Date) -> List<Course> {
  book.courses.filter(course => course.taken_on > today)
}
