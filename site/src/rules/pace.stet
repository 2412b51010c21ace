// Spreads hours evenly over the months that are free.
import time { Date }
import ./course { Course }
import ./hours { Hundredths }
import ./license { License }
import ./standing { Standing }

const one_hour = 100

pub data Month {
  // The first of the month, or today in the present one.
  key opens_on: Date,
  is_busy: Bool,
  logged: Hundredths = 0,
  planned: Hundredths = 0,
}

// Whether hours in this month can be planned for the license.
pub fn Month.is_free_for(self, license: License) -> Bool {
  claim result == (not @is_busy and license.starts_on <= @opens_on <= license.due_on)

  not @is_busy and license.covers(@opens_on)
}

pub fn planned_for(months: [Month], license: License) -> Hundredths {
  months.sum(month => if month.is_free_for(license) { month.planned } else { 0 })
}

// The months from today through the last deadline, with nothing planned. `busy` has the numbers of
// the months to skip each year.
pub fn calendar(today: Date, last_deadline: Date, busy: [Int], courses: [Course]) -> List<Month> {
  if last_deadline < today { return [] }
  today.year_month().through(last_deadline.year_month()).map(month => {
    taken = courses.filter(course => course.taken_on.year_month() == month)
    Month {
      opens_on: max(month.first_day(), today),
      is_busy: busy.has(month.month),
      logged: taken.sum(course => course.hours.units),
    }
  })
}

// Nothing was taken out of any month, and nothing was added to a busy one.
pub spec fn only_adds_when_free(before: [Month], after: [Month]) -> Bool {
  after.size == before.size and every at, month in before {
    identical(after[at], Month { ..month, planned: after[at].planned })
      and if month.is_busy {
        after[at].planned == month.planned
      } else {
        after[at].planned >= month.planned
      }
  }
}

pub spec fn reaches(months: [Month], license: License, goal: Int) -> Bool {
  if any month in months { month.is_free_for(license) } {
    months.sum(month => if month.is_free_for(license) { month.planned } else { 0 }) >= goal
  }
}

// Adds an hour at a time to the lightest of the license's free months, until they hold the goal.
// What's already logged weighs on a month too, so doing this month's share clears it.
pub fn spread(edit months: List<Month>, license: License, goal: Hundredths) {
  claim only_adds_when_free(old months, months), reaches(months, license, goal)

  var left = goal - planned_for(months, license)
  while left > 0 {
    invariant only_adds_when_free(old months, months), reaches(months, license, goal - left)

    at = lightest(months, license) else return
    hours = min(left, one_hour)
    months[at].planned += hours
    left -= hours
  }
}

// A tie goes to the earlier month.
fn lightest(months: [Month], license: License) -> Int? {
  claim if result is some(at) { 0 <= at < months.size and months[at].is_free_for(license) }
  claim if result is none {
    every month in months { not month.is_free_for(license) }
  }

  var best = try months.find_where(month => month.is_free_for(license))
  for at, month in months {
    if month.is_free_for(license) and month.load() < months[best].load() { best = at }
  }

  best
}

pub fn Month.load(self) -> Hundredths { @logged + @planned }

pub data Pace { monthly: Hundredths, months: Int }

// The pace for one license by itself, rounded up to a tenth of an hour. It's none if the license
// has no free month left.
pub fn pace_alone(months: [Month], standing: Standing) -> Pace? {
  claim if result is some(pace) { pace.monthly * pace.months >= standing.shortfall }

  free = months.count(month => month.is_free_for(standing.license))
  if free == 0 { return none }
  Pace { monthly: standing.shortfall.ceil_div(free * 10) * 10, months: free }
}
