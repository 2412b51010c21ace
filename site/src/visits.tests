// Ways for page tests to open the page and read it.
import clock { FakeClock }
import test_tabs { BrowserTab, css, open_tab, wait }
import ./rules/course { Course }
import ./rules/license { License }
import ./rules/samples { day, saved_log }

pub fn noon_on_january_8() -> FakeClock {
  FakeClock { ms: (day("2027-01-08").start_of_day() + 12h).ms() }
}

pub fn open_example() -> BrowserTab {
  tab = open_tab("/")
  tab.click("Explore an example")
  tab
}

pub fn open_with(licenses: List<License>, courses: List<Course> = []) -> BrowserTab {
  tab = open_tab("/")
  tab.store(:unsent, "logbook", saved_log(licenses, courses))
  tab
}

pub fn click_if_shown(tab: BrowserTab, label: Str) {
  if tab.count(css("button", text: label)) > 0 { tab.click(label) }
}

pub fn remaining(tab: BrowserTab) -> List<Text> { tab.texts(css("#licenses .remaining strong")) }

// Each of a license's subjects, as in "Ethics 1 of 4: 3 h left".
pub fn subjects_of(tab: BrowserTab, license: Str) -> List<Text> {
  row = "[aria-label='{license}'] .subject"
  (names, sums, gaps) =
    (tab.texts(css("{row} .name")), tab.texts(css("{row} small")), tab.texts(css("{row} b")))
  List.filled_by(names.size, at => "{names[at]} {sums[at]}: {gaps[at]}")
}

// Tries to save the open form, and returns what it says is wrong.
pub fn refusal(tab: BrowserTab) -> Text {
  tab.click("Save")
  tab.texts(css("form .alert")).join("")
}
