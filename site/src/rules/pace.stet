// Spreads hours over the months that are free, by the weight that each has.
import time { Date }
import ./course { Course }
import ./hours { Hundredths }
import ./license { Cycle }
import ./standing { Standing }

const one_hour = 100

// A month's planned hours that are set aside for subjects. The rest can be on anything.
pub type Earmarks = Map<Text, Hundredths>

pub type Month {
  // The first of the month, or today in the present one.
  pub readonly key opens_on: Date,
  pub readonly is_busy: Bool,
  pub readonly logged: Hundredths = 0,
  pub readonly planned: Hundredths = 0,
  pub readonly earmarks: Earmarks = Map(),
}
  claim if @is_busy { @planned == 0 }
  // No planned hour is set aside for two subjects.
  claim every _, hours in @earmarks { hours > 0 }
  claim 0 <= @earmarks.values().sum() <= @planned

pub fn Month.hours_on(self, subject: Str) -> Hundredths { @earmarks.get(subject) else 0 }

pub fn Month.on_anything(self) -> Hundredths { @planned - @earmarks.values().sum() }

pub fn Month.set_aside(edit self, subject: Str, hours: Hundredths) {
  proved require 0 < hours <= @planned - @earmarks.values().sum()
  claim identical(self, Month { ..old self, earmarks: @earmarks })
  claim @earmarks.values().sum() == (old @earmarks).values().sum() + hours
  claim every other: Text {
    @hours_on(other) == old @hours_on(other) + if other == subject { hours } else { 0 }
  }

  @earmarks.get_or_insert(subject, 0) += hours
}

// Whether hours in this month can be planned for the cycle.
pub fn Month.is_free_for(self, cycle: Cycle) -> Bool {
  claim result == (not @is_busy and cycle.starts_on <= @opens_on <= cycle.due_on)

  not @is_busy and cycle.covers(@opens_on)
}

pub fn planned_for(months: [Month], cycle: Cycle) -> Hundredths {
  months.sum(month => if month.is_free_for(cycle) { month.planned } else { 0 })
}

pub spec fn month_count(day: Date) -> Int { Int(day.year) * 12 + day.month }

// Each month from today's to the last day's is listed once, in order, and is busy just if she chose
// it. There are none if that day has passed.
pub spec fn lists_each_month(months: [Month], today: Date, last: Date, busy: [Int]) -> Bool {
  months.size == (if last < today { 0 } else { month_count(last) - month_count(today) + 1 })
    and every at, month in months { is_month_ahead(month, today, at, busy) }
}

spec fn is_month_ahead(month: Month, today: Date, ahead: Int, busy: [Int]) -> Bool {
  month_count(month.opens_on) == month_count(today) + ahead
    and (if ahead == 0 { month.opens_on == today } else { month.opens_on.day == 1 })
    and month.is_busy == busy.has(month.opens_on.month)
}

pub spec fn logged_in(month: Month, courses: [Course]) -> Int {
  courses.sum(course => if month_count(course.taken_on) == month_count(month.opens_on) {
    course.hours.units
  } else {
    0
  })
}

// The months from today through the last deadline, with nothing planned. `busy` has the numbers of
// the months to skip each year.
pub fn calendar(today: Date, last_deadline: Date, busy: [Int], courses: [Course]) -> List<Month> {
  claim lists_each_month(result, today, last_deadline, busy)
  claim every month in result {
    month.planned == 0 and month.logged == logged_in(month, courses)
  }

  if last_deadline < today { return [] }
  count = today.year_month().months_until(last_deadline.year_month()) + 1
  List.filled_by(count, ahead => month_ahead(today, ahead, busy, courses))
}

fn month_ahead(today: Date, ahead: Size, busy: [Int], courses: [Course]) -> Month {
  claim is_month_ahead(result, today, ahead, busy)
  claim result.planned == 0, result.logged == logged_in(result, courses)

  month = today.year_month().plus_months(ahead) else panic("it's no later than a deadline")
  Month {
    opens_on: if ahead == 0 { today } else { month.first_day() },
    is_busy: busy.has(month.month),
    logged: courses.sum(it => if it.taken_on.year_month() == month { it.hours.units } else { 0 }),
  }
}

// Nothing was taken out of any month, and nothing was added to a busy one.
pub spec fn only_adds_when_free(before: [Month], after: [Month]) -> Bool {
  after.size == before.size and every at, month in before {
    after[at].opens_on == month.opens_on
      and after[at].is_busy == month.is_busy
      and after[at].logged == month.logged
      and if month.is_busy {
        after[at].planned == month.planned
      } else {
        after[at].planned >= month.planned
      }
  }
}

pub spec fn has_free_month(months: [Month], cycle: Cycle) -> Bool {
  any month in months { month.is_free_for(cycle) }
}

pub spec fn planned_in(months: [Month], cycle: Cycle) -> Int {
  months.sum(month => if month.is_free_for(cycle) { month.planned } else { 0 })
}

pub spec fn reaches(months: [Month], cycle: Cycle, goal: Int) -> Bool {
  if has_free_month(months, cycle) { planned_in(months, cycle) >= goal }
}

// No subject has changed, and nor has any month but the cycle's free ones.
pub spec fn only_spreads(before: [Month], after: [Month], cycle: Cycle) -> Bool {
  only_adds_when_free(before, after) and every at, month in before {
    identical(after[at].earmarks, month.earmarks)
      and (month.is_free_for(cycle) or after[at].planned == month.planned)
  }
}

// Weights are counted in days of the deadline's month. So for May 1, May has 1 and the others 31.
spec fn whole_weight(cycle: Cycle) -> Int {
  time.days_in_month(cycle.due_on.year, cycle.due_on.month)
}

spec fn weight_of(month: Month, cycle: Cycle) -> Int {
  if not month.is_free_for(cycle) { return 0 }
  if month_count(month.opens_on) == month_count(cycle.due_on) { return cycle.due_on.day }
  whole_weight(cycle)
}

// No month that was given hours is fuller, for its weight, than another would be with an hour more.
spec fn spreads_by_weight(before: [Month], after: [Month], cycle: Cycle) -> Bool {
  after.size == before.size and every at, month in after {
    month.planned == before[at].planned or every other in after {
      if other.is_free_for(cycle) {
        (month.logged + month.planned) * weight_of(other, cycle)
          <= (other.logged + other.planned + one_hour) * weight_of(month, cycle)
      }
    }
  }
}

// Adds an hour at a time to the least full of the cycle's free months, until they hold the goal.
// What's already logged fills a month too, so taking this month's hours clears it.
pub fn spread(edit months: List<Month>, cycle: Cycle, goal: Hundredths) {
  claim only_spreads(old months, months, cycle), reaches(months, cycle, goal)
  claim spreads_by_weight(old months, months, cycle)
  claim planned_in(months, cycle) <= max(goal, planned_in(old months, cycle))
  claim if goal <= planned_in(old months, cycle) { identical(months, old months) }

  var left = goal - planned_for(months, cycle)
  while left > 0 {
    invariant only_spreads(old months, months, cycle), planned_in(months, cycle) == goal - left
    invariant spreads_by_weight(old months, months, cycle)

    hours = min(left, one_hour)
    at = least_full(months, cycle, hours) else return
    months[at].planned += hours
    left -= hours
  }
}

spec fn is_no_fuller(month: Month, other: Month, cycle: Cycle, added: Int) -> Bool {
  if other.is_free_for(cycle) {
    (month.logged + month.planned + added) * weight_of(other, cycle)
      <= (other.logged + other.planned + added) * weight_of(month, cycle)
  }
}

// The month that would be least full for its weight, with these hours. A tie goes to the earlier.
fn least_full(months: [Month], cycle: Cycle, hours: Hundredths) -> Int? {
  claim if result is some(at) { 0 <= at < months.size and months[at].is_free_for(cycle) }
  claim if result is none {
    every month in months { not month.is_free_for(cycle) }
  }

  claim if result is some(at) {
    every other in months { is_no_fuller(months[at], other, cycle, hours) }
  }

  var best = try months.find_where(month => month.is_free_for(cycle))
  for at, month in months {
    invariant every other in months[..at] { is_no_fuller(months[best], other, cycle, hours) }

    if not month.is_free_for(cycle) { continue }
    (weight, best_weight) = (month.weight_for(cycle), months[best].weight_for(cycle))
    if (month.load() + hours) * best_weight < (months[best].load() + hours) * weight {
      prove every other in months[..at] { is_no_fuller(month, other, cycle, hours) } by {
        no_fuller_is_transitive(month, months[best], other, cycle, hours)
      }

      best = at
    }
  }

  best
}

proof fn no_fuller_is_transitive(a: Month, b: Month, c: Month, cycle: Cycle, added: Int) {
  require a.is_free_for(cycle), b.is_free_for(cycle)
  require is_no_fuller(a, b, cycle, added), is_no_fuller(b, c, cycle, added)
  claim is_no_fuller(a, c, cycle, added)
}

pub fn Month.load(self) -> Hundredths { @logged + @planned }

fn Month.weight_for(self, cycle: Cycle) -> Int {
  claim result == weight_of(self, cycle)

  if not @is_free_for(cycle) { return 0 }
  due_on = cycle.due_on
  if @opens_on.year_month() == due_on.year_month() { due_on.day } else { days_in_month(due_on) }
}

fn days_in_month(day: Date) -> Int { time.days_in_month(day.year, day.month) }

// The hours to take each month, for so many whole months and the days of a part month.
pub data Pace { monthly: Hundredths, months: Int, days: Int = 0 }

// The pace for one cycle by itself, rounded up to a tenth of an hour. It's none if the cycle
// has no free month left.
pub fn pace_alone(months: [Month], standing: Standing) -> Pace? {
  spec whole = whole_weight(standing.cycle)
  spec all_weights = months.sum(month => weight_of(month, standing.cycle))
  claim if result is some(pace) {
    pace.monthly % 10 == 0
      and (pace.monthly - 10) * all_weights
        < standing.shortfall * whole
        <= pace.monthly * all_weights
  }

  claim if result is some(pace) {
    0 <= pace.days < whole and pace.months * whole + pace.days == all_weights
  }

  claim (result is not none) == has_free_month(months, standing.cycle)

  days = months.sum(month => month.weight_for(standing.cycle))
  if days == 0 { return none }
  length = days_in_month(standing.cycle.due_on)
  monthly = (standing.shortfall * length).ceil_div(days * 10) * 10
  Pace { monthly, months: days / length, days: days % length }
}
