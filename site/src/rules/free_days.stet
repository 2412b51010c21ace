// The days that she has for a cycle: those of its days, from today on, that are outside her busy
// months.
import time { Date }
import ./hours { Hundredths }
import ./license { Cycle }
import ./pace { Month, month_count }

pub const full_day: Hundredths = 800

pub data FreeDays { first: Date, last: Date, count: Int }

pub fn FreeDays.can_hold(self, hours: Hundredths) -> Bool { hours <= @count * full_day }

spec fn is_free_day(day: Date, month: Month, cycle: Cycle) -> Bool {
  cycle.starts_on <= day <= cycle.due_on
    and not month.is_busy
    and month.opens_on <= day
    and month_count(day) == month_count(month.opens_on)
}

// These include the rest of a month that the cycle starts in, which the plan doesn't use yet.
pub fn free_days(months: [Month], cycle: Cycle) -> FreeDays? {
  claim every month in months {
    every day: Date {
      if is_free_day(day, month, cycle) { result is some(free) and free.first <= day <= free.last }
    }
  }

  claim if result is some(free) {
    (any month in months { is_free_day(free.first, month, cycle) })
      and any month in months { is_free_day(free.last, month, cycle) }
  }

  parts = months.filter_map(month => free_days_in(month, cycle))
  FreeDays {
    first: try parts.map(it => it.first).min(),
    last: try parts.map(it => it.last).max(),
    count: parts.sum(it => it.count),
  }
}

fn free_days_in(month: Month, cycle: Cycle) -> FreeDays? {
  claim every day: Date {
    is_free_day(day, month, cycle) == (result is some(free) and free.first <= day <= free.last)
  }

  claim if result is some(free) { free.first <= free.last }

  first = max(month.opens_on, cycle.starts_on)
  last = min(month.opens_on.year_month().last_day(), cycle.due_on)
  if month.is_busy or last < first { return none }
  FreeDays { first, last, count: Int(last.day) - first.day + 1 }
}
