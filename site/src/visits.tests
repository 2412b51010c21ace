// Ways for page tests to open the page, use it and read it.
import clock { FakeClock }
import test_tabs { BrowserTab, css, open_tab, wait }
import ./rules/course { Course }
import ./rules/hours { Hours }
import ./rules/license { License }
import ./rules/logbook { Logbook }
import ./rules/samples { day, license_for, saved_log, taken }
import ./rules/saved_text

pub fn noon_on_january_8() -> FakeClock {
  FakeClock { ms: (day("2027-01-08").start_of_day() + 12h).ms() }
}

pub fn open_example() -> BrowserTab {
  tab = open_tab("/")
  tab.click("Explore an example")
  tab
}

pub fn open_with(licenses: List<License>, courses: List<Course> = []) -> BrowserTab {
  tab = open_tab("/")
  store_log(tab, saved_log(licenses, courses))
  tab
}

// This is spelled out, so that a test fails if the page stops finding the logs that it has saved.
const log_key = "logbook"

// Writes the saved log as another tab would. A tab that's asleep doesn't hear of it.
pub fn store_log(tab: BrowserTab, text: Str, is_heard: Bool = true) {
  tab.store(:unsent, log_key, text, is_heard: is_heard)
}

pub fn stored_log(tab: BrowserTab) -> Text? { tab.stored(:unsent, log_key) }

pub fn read_log(tab: BrowserTab) -> Logbook {
  saved_text.read(stored_log(tab) else "") else panic("it can be read")
}

pub const ended_dates = "Jan 1, 2025 to Dec 31, 2026"

// CPA's cycle has ended with 92 of 80 h counted, of which `ethics` are on its 4 h minimum.
pub fn open_ended_cpa(ethics: Hours = 6) -> BrowserTab {
  terms = license_for(80, [("Ethics", 4)], [(:self_study, 20)])
  open_with(
    [License { ..terms, starts_on: day("2025-01-01"), due_on: day("2026-12-31") }],
    [
      taken("Conduct", "2025-03-10", ethics, ["Ethics"]),
      taken("Update", "2025-09-15", 72 - ethics),
      Course { ..taken("Reading", "2026-06-01", 30), format: :self_study },
    ],
  )
}

// Then she starts the next cycle on the same terms, with a limit on the hours carried in.
pub fn open_next_cpa(ethics: Hours = 6, limit: Str = "20") -> BrowserTab {
  tab = open_ended_cpa(ethics: ethics)
  tab.click("Start next cycle of CPA")
  tab.type("Most hours carried in", limit)
  tab.click("Save")
  tab
}

pub fn choose_backup(tab: BrowserTab, text: Str) {
  tab.add_file("backup.json", "application/json", text.bytes)
  tab.type(css("input[type=file]"), "backup.json")
}

pub fn click_if_shown(tab: BrowserTab, label: Str) {
  if tab.count(css("button", text: label)) > 0 { tab.click(label) }
}

pub fn click_each(tab: BrowserTab, labels: List<Text>) {
  for label in labels { tab.click(label) }
}

// Opens a new course's form, and types the two fields that it needs.
pub fn start_course(tab: BrowserTab, title: Str, hours: Str) {
  tab.click("Log a course")
  tab.type("Title", title)
  tab.type("Credit hours", hours)
}

// This types its date, format and subjects too, and leaves the form open.
pub fn fill_in_course(tab: BrowserTab, course: Course) {
  start_course(tab, course.title, "{course.hours}")
  tab.type("Finished on", "{course.taken_on}")
  tab.type("Taken as", course.format.label)
  for subject in course.subjects { tab.type("Could count as", "{subject},") }

  tab.focus("Title")
}

// Deletes a course, or a license that has one cycle.
pub fn delete(tab: BrowserTab, name: Str) { click_each(tab, ["Edit {name}", "Delete"]) }

pub fn remove_cycle(tab: BrowserTab, name: Str) {
  click_each(tab, ["Edit {name}", "Remove this cycle"])
}

// Picks the Undo of one deletion, among several that are on offer.
pub fn undo_deletion(tab: BrowserTab, name: Str) {
  at = tab.texts(css(".toast")).find_where(it => it.starts_with("Deleted {name}."))
    else panic("its Undo is on offer")
  tab.click(css(".toast:nth-child({at + 1}) button", text: "Undo"))
}

pub fn remaining(tab: BrowserTab) -> List<Text> { tab.texts(css("#licenses .remaining strong")) }

// Each of a license's subjects, as in "Ethics 1 of 4: 3 h left".
pub fn subjects_of(tab: BrowserTab, license: Str) -> List<Text> {
  row = "[aria-label='{license}'] .subject"
  (names, sums, gaps) =
    (tab.texts(css("{row} .name")), tab.texts(css("{row} small")), tab.texts(css("{row} b")))
  List.filled_by(names.size, at => "{names[at]} {sums[at]}: {gaps[at]}")
}

// Tries to save the open form, and returns what it says is wrong.
pub fn refusal(tab: BrowserTab) -> Text {
  tab.click("Save")
  tab.texts(css("form .alert")).join("")
}

// The lines of a course's preview.
pub fn preview(tab: BrowserTab) -> List<Text> {
  tab.texts(css("form li > :not(label)")).filter(line => not line.is_empty())
}

pub fn warnings(tab: BrowserTab) -> List<Text> { tab.texts(css("main .alert")) }

// Each kept cycle, as in "Jan 1, 2026 to Dec 31, 2026: Complete, 9 of 8 h counted".
pub fn kept_cycles(tab: BrowserTab) -> List<Text> {
  (dates, outcomes, details) =
    (tab.texts(css(".kept .dates")), tab.texts(css(".kept b")), tab.texts(css(".kept small")))
  List.filled_by(dates.size, at => "{dates[at]}: {outcomes[at]}, {details[at]}")
}

// Opens a report and downloads its CSV. The name is the license's, with a kept cycle's dates.
pub fn csv_of(tab: BrowserTab, name: Str) -> List<Text> {
  tab.click("Where the hours went for {name}")
  tab.click("Download CSV")
  tab.click("Close")
  file = tab.downloads().last() else panic("it was downloaded")
  file.text().lines()[1..].map(line => Text(line))
}

// What a report says of a course that counts ahead.
pub fn note_for(hours: Str) -> Text {
  "{hours} h count ahead of earlier courses under this cap, to fill a minimum."
}

// What the list of courses says of each, from the newest.
pub fn uses(tab: BrowserTab) -> List<Text> {
  (titles, lists) = (tab.texts(css("#courses .course b")), tab.texts(css("#courses .uses")))
  List.filled_by(titles.size, at => "{titles[at]}, {lists[at]}")
}
