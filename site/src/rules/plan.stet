// Says how many hours to take in each month, and which of them have to be on a certain subject.
// A planned hour serves every license whose cycle it falls in, as a logged one does, so the plan is
// usually far less than the sum of their shortfalls.
import ./hours { Hundredths }
import ./license { License }
import ./pace { Month, only_adds_when_free, reaches }
import ./standing { Standing }

pub data Plan { months: List<Month> }

// Pass the standings with the nearest deadline first, so that each builds on the hours that the
// more urgent ones need anyway.
pub fn Plan.new(calendar: [Month], standings: [Standing]) -> Plan {
  claim only_adds_when_free(calendar, result.months)
  claim every standing in standings { reaches(result.months, standing.license, standing.shortfall) }

  var months: List<Month> = calendar
  for at, standing in standings {
    invariant only_adds_when_free(calendar, months)
    invariant every done in standings[..at] { reaches(months, done.license, done.shortfall) }

    spec before = months
    cover(edit months, standing)
    prove every done in standings[..at] { reaches(months, done.license, done.shortfall) } by {
      still_reaches(before, months, done.license, done.shortfall)
    }
  }

  Plan { months }
}

pub fn Plan.total(self) -> Hundredths { @months.sum(month => month.planned) }

// Adds what one license needs beyond the hours that are already planned in its months.
fn cover(edit months: List<Month>, standing: Standing) {
  claim only_adds_when_free(old months, months),
    reaches(months, standing.license, standing.shortfall)

  license = standing.license
  wanted =
    standing.subjects.map(it => max(it.missing - reserved_for(months, license, it.subject), 0))
  reserved = months.sum(it => if it.is_free_for(license) { it.earmarks.values().sum() } else { 0 })
  pace.spread(edit months, license, max(standing.shortfall, reserved + wanted.sum()))
  spec spread = months
  for at, progress in standing.subjects {
    invariant only_adds_when_free(spread, months)

    reserve(edit months, license, progress.subject, wanted[at])
  }

  proof still_reaches(spread, months, license, standing.shortfall)
}

// The hours that are already set aside for the subject in the license's months.
fn reserved_for(months: [Month], license: License, subject: Str) -> Hundredths {
  months.sum(month => if month.is_free_for(license) { month.hours_on(subject) } else { 0 })
}

// Subjects go in the earliest months, since a course on one is harder to find at the last minute.
fn reserve(edit months: List<Month>, license: License, subject: Str, hours: Hundredths) {
  claim only_adds_when_free(old months, months)

  var left = hours
  for at in 0..months.size {
    share = min(left, months[at].on_anything())
    if share > 0 and months[at].is_free_for(license) {
      months[at].set_aside(subject, share)
      left -= share
    }
  }
}

proof fn still_reaches(before: [Month], after: [Month], license: License, goal: Int) {
  require only_adds_when_free(before, after), reaches(before, license, goal)
  claim reaches(after, license, goal)
}
