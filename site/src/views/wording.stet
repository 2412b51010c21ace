// Words that several views share.
import locale
import ../rules/license { Cycle, License }

pub fn cycle_dates(cycle: Cycle) -> Text {
  "{locale.date(cycle.starts_on)} to {locale.date(cycle.due_on)}"
}

// The current cycle goes by its license's name, and a kept one has its dates after that.
pub fn cycle_name(license: License, at: Int) -> Text { license.name + dates_if_kept(license, at) }

pub fn dates_if_kept(license: License, at: Int) -> Text {
  if license.is_kept(at) { ", {cycle_dates(license.cycle(at))}" } else { "" }
}
