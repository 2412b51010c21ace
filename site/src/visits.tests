// Ways for page tests to open the page and read it.
import clock { FakeClock }
import test_tabs { BrowserTab, css, open_tab, wait }
import ./rules/course { Course }
import ./rules/hours { Hours }
import ./rules/license { License }
import ./rules/samples { day, license_for, saved_log, taken }

pub fn noon_on_january_8() -> FakeClock {
  FakeClock { ms: (day("2027-01-08").start_of_day() + 12h).ms() }
}

pub fn open_example() -> BrowserTab {
  tab = open_tab("/")
  tab.click("Explore an example")
  tab
}

pub fn open_with(licenses: List<License>, courses: List<Course> = []) -> BrowserTab {
  tab = open_tab("/")
  tab.store(:unsent, "logbook", saved_log(licenses, courses))
  tab
}

pub const ended_dates = "Jan 1, 2025 to Dec 31, 2026"

// CPA's cycle has ended with 92 of 80 h counted, of which `ethics` are on its 4 h minimum.
pub fn open_ended_cpa(ethics: Hours = 6) -> BrowserTab {
  terms = license_for(80, [("Ethics", 4)], [(:self_study, 20)])
  open_with(
    [License { ..terms, starts_on: day("2025-01-01"), due_on: day("2026-12-31") }],
    [
      taken("Conduct", "2025-03-10", ethics, ["Ethics"]),
      taken("Update", "2025-09-15", 72 - ethics),
      Course { ..taken("Reading", "2026-06-01", 30), format: :self_study },
    ],
  )
}

// Then she starts the next cycle on the same terms, with a limit on the hours carried in.
pub fn open_next_cpa(ethics: Hours = 6, limit: Str = "20") -> BrowserTab {
  tab = open_ended_cpa(ethics: ethics)
  tab.click("Start next cycle of CPA")
  tab.type("Most hours carried in", limit)
  tab.click("Save")
  tab
}

pub fn choose_backup(tab: BrowserTab, text: Str) {
  tab.add_file("backup.json", "application/json", text.bytes)
  tab.type(css("input[type=file]"), "backup.json")
}

pub fn click_if_shown(tab: BrowserTab, label: Str) {
  if tab.count(css("button", text: label)) > 0 { tab.click(label) }
}

pub fn remaining(tab: BrowserTab) -> List<Text> { tab.texts(css("#licenses .remaining strong")) }

// Each of a license's subjects, as in "Ethics 1 of 4: 3 h left".
pub fn subjects_of(tab: BrowserTab, license: Str) -> List<Text> {
  row = "[aria-label='{license}'] .subject"
  (names, sums, gaps) =
    (tab.texts(css("{row} .name")), tab.texts(css("{row} small")), tab.texts(css("{row} b")))
  List.filled_by(names.size, at => "{names[at]} {sums[at]}: {gaps[at]}")
}

// Tries to save the open form, and returns what it says is wrong.
pub fn refusal(tab: BrowserTab) -> Text {
  tab.click("Save")
  tab.texts(css("form .alert")).join("")
}

pub fn remove_cycle(tab: BrowserTab, name: Str) {
  tab.click("Edit {name}")
  tab.click("Remove this cycle")
}

// The lines of a course's preview.
pub fn preview(tab: BrowserTab) -> List<Text> {
  tab.texts(css("form li > :not(label)")).filter(line => not line.is_empty())
}

pub fn warnings(tab: BrowserTab) -> List<Text> { tab.texts(css("main .alert")) }

// Each kept cycle, as in "Jan 1, 2026 to Dec 31, 2026: Complete, 9 of 8 h counted".
pub fn kept_cycles(tab: BrowserTab) -> List<Text> {
  (dates, outcomes, details) =
    (tab.texts(css(".kept .dates")), tab.texts(css(".kept b")), tab.texts(css(".kept small")))
  List.filled_by(dates.size, at => "{dates[at]}: {outcomes[at]}, {details[at]}")
}

// Opens a report and downloads its CSV. The name is the license's, with a kept cycle's dates.
pub fn csv_of(tab: BrowserTab, name: Str) -> List<Text> {
  tab.click("Where the hours went for {name}")
  tab.click("Download CSV")
  tab.click("Close")
  file = tab.downloads().last() else panic("it was downloaded")
  file.text().lines()[1..].map(line => Text(line))
}
