// Says how many hours to take in each month, and which of them have to be on a certain subject.
// A planned hour serves every license whose cycle it falls in, as a logged one does, so the plan is
// usually far less than the sum of their shortfalls.
import ./hours { Hundredths }
import ./license { License }
import ./pace { Month, only_adds_when_free, reaches }
import ./standing { Standing }

// A month's planned hours that are set aside for subjects. The rest can be on anything.
pub type Earmarks = Map<Text, Hundredths>

pub data Plan { months: List<Month>, earmarks: List<Earmarks> }

// Pass the standings with the nearest deadline first, so that each builds on the hours that the
// more urgent ones need anyway.
pub fn Plan.new(calendar: [Month], standings: [Standing]) -> Plan {
  claim only_adds_when_free(calendar, result.months)
  claim every standing in standings { reaches(result.months, standing.license, standing.shortfall) }

  var months: List<Month> = calendar, earmarks = List.filled(calendar.size, Earmarks())
  for at, standing in standings {
    invariant every done in standings[..at] { reaches(months, done.license, done.shortfall) }

    spec before = months
    reserved = reserved_for(standing.license, months, earmarks)
    wanted = unreserved_gaps(standing, reserved)
    goal = max(standing.shortfall, reserved.values().sum() + wanted.values().sum())
    pace.spread(edit months, standing.license, goal)
    for subject, hours in wanted {
      reserve(edit earmarks, months, standing.license, subject, hours)
    }

    prove every done in standings[..at] { reaches(months, done.license, done.shortfall) } by {
      still_reaches(before, months, done.license, done.shortfall)
    }
  }

  Plan { months, earmarks }
}

pub fn Plan.total(self) -> Hundredths { @months.sum(month => month.planned) }

// The hours of each subject that are already set aside in the license's months.
fn reserved_for(license: License, months: [Month], earmarks: [Earmarks]) -> Earmarks {
  var reserved = Earmarks()
  for at, month in months {
    if not month.is_free_for(license) { continue }
    for subject, hours in earmarks[at] { reserved.get_or_insert(subject, 0) += hours }
  }

  reserved
}

fn unreserved_gaps(standing: Standing, reserved: Earmarks) -> Earmarks {
  var gaps = Earmarks()
  for progress in standing.subjects { gaps.get_or_insert(progress.subject, 0) += progress.missing }

  for subject, hours in reserved {
    if edit gaps.get(subject) is some(gap) { gap = max(gap - hours, 0) }
  }

  gaps
}

// Subjects go in the earliest months, since a course on one is harder to find at the last minute.
fn reserve(
  edit earmarks: List<Earmarks>,
  months: [Month],
  license: License,
  subject: Str,
  hours: Hundredths,
) {
  var left = hours
  for at, month in months {
    share = min(left, month.planned - earmarks[at].values().sum())
    if share > 0 and month.is_free_for(license) {
      earmarks[at].get_or_insert(subject, 0) += share
      left -= share
    }
  }
}

proof fn still_reaches(before: [Month], after: [Month], license: License, goal: Int) {
  require only_adds_when_free(before, after), reaches(before, license, goal)
  claim reaches(after, license, goal)
}
