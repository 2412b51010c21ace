// The date changes while the tab is open. test/clock_jump.py makes it jump by several days.
import clock { FakeClock }
import test_tabs { BrowserTab, css, open_tab, wait }
import ./rules/samples { day, license_with, saved_log, taken, year_of }
import ./visits { click_each, store_log }

with test_tabs, Clock = FakeClock { ms: (day("2027-01-01").start_of_day() - 2s).ms() }

// Each control that goes by the date. She presses `first` before midnight, and `last` after it.
table Dated       | first: List<Text>                         | last: Str {
  new_course      | []                                        | "Log a course"
  open_course     | []                                        | "Edit Leases"
  save_course     | ["Edit Leases"]                           | "Save"
  new_license     | []                                        | "Add a license"
  save_license    | ["Edit CPA"]                              | "Save"
  save_kept_cycle | ["Edit CPA, Jan 1, 2026 to Dec 31, 2026"] | "Save"
  undo_cycle      | ["Edit CPA", "Remove this cycle"]         | "Undo"
  backup          | []                                        | "Download a backup"
  example         | ["Erase everything", "Erase"]             | "Explore an example"
}

// Until midnight, the course's day hasn't come and the kept cycle hasn't ended.
fn open_cpa(browser: Str) -> BrowserTab {
  tab = open_tab("/", browser: browser)
  cpa = license_with([year_of(2026, 20), year_of(2027, 40)])
  store_log(tab, saved_log([cpa], [taken("Leases", "2027-01-01", 8)]))
  tab
}

// All that she sees and gets.
fn outcome(tab: BrowserTab, control: Dated) -> (Text, List<Text>) {
  tab.click(control.last)
  (tab.screen(), tab.downloads().map(it => it.name))
}

test "five seconds after midnight, each control does what it would a minute later" {
  set_time_limit(120s)
  control = Dated.all[each(0..Dated.all.size)]
  (hurried, patient) = (open_cpa("laptop"), open_cpa("desktop"))
  click_each(hurried, control.first)
  wait(7s)
  expect patient.count(css(".correction")) == 2
  at_once = outcome(hurried, control)

  wait(1m)
  expect patient.count(css(".correction")) == 0
  click_each(patient, control.first)
  expect at_once == outcome(patient, control)
}
