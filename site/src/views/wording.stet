// Words that several views share.
import locale
import ../rules/free_days { FreeDays }
import ../rules/hours { Hundredths, in_hours }
import ../rules/license { Cycle, License }
import ../today

pub fn cycle_dates(cycle: Cycle) -> Text {
  "{locale.date(cycle.starts_on)} to {locale.date(cycle.due_on)}"
}

// The current cycle goes by its license's name, and a kept one has its dates after that.
pub fn cycle_name(license: License, at: Int) -> Text { license.name + dates_if_kept(license, at) }

pub fn dates_if_kept(license: License, at: Int) -> Text {
  if license.is_kept(at) { ", {cycle_dates(license.cycle(at))}" } else { "" }
}

// For a license that isn't in the plan yet, whose free days are all in one month.
pub fn when_to_take(hours: Hundredths, free: FreeDays) -> Text {
  first = locale.date(free.first, :month_and_day)
  last =
    locale.date(free.last, if free.last.year == today.date.year { :month_and_day } else { :medium })
  "Take {in_hours(hours)} from {first} to {last}"
}
