// What both forms have to do, in each of their fields.
import test_tabs { BrowserTab, css }
import ../visits { open_example, start_course, stored_log }

with test_tabs, Clock = visits.noon_on_january_8()

// The button that opens a form, another that changes it, and a field for hours.
const hours_fields: List<(Text, Text, Text)> = [
  ("Edit State CPA", "Add a minimum", "Total hours"),
  ("Edit State CPA", "Add a minimum", "Hours for subject 1"),
  ("Edit State CPA", "Add a minimum", "Webinar cap"),
  ("Edit State CPA", "Add a minimum", "Self-study cap"),
  ("Edit State CPA", "Add a minimum", "Teaching cap"),
  ("Edit State CPA", "Add a minimum", "Most hours carried in"),
  ("Edit Auditing Revenue", "Accepted by State CPA", "Credit hours"),
]

test "a form with hours that can't be read isn't saved, whatever she clicks first" {
  set_time_limit(120s)
  (opener, other, field) = hours_fields[each(0..hours_fields.size)]
  tab = open_example()
  before = stored_log(tab)
  tab.click(opener)
  for typo in ["4 h", "50%", "-1", "1001", "1.234"] {
    tab.type(field, typo)
    tab.click(other)
    tab.click("Save")
    expect tab.count(css("dialog")) == 1 and stored_log(tab) == before
  }
}

test "one Escape too many, to close the list of subjects, doesn't lose a new license" {
  tab = open_example()
  tab.click("Add a license")
  tab.type("Name", "Ohio CPA")
  tab.type("Subject 1", "eth")
  tab.press("escape")
  tab.press("escape")
  expect tab.count(css("dialog.form-dialog")) == 1

  // More of them only decline the question and ask it again.
  for _ in 0..4 { tab.press("escape") }
  tab.click("Keep editing")
  expect tab.value("Name") == "Ohio CPA"
  tab.press_in("Name", "escape")
  tab.click("Discard")
  expect tab.count(css("dialog")) == 0
}

test "the browser asks before a reload loses a course that it had no room to save" {
  tab = open_example()
  tab.set_storage_full(true)
  start_course(tab, "Leases", "2")
  tab.click("Save")
  tab.reload()
  expect tab.browser_messages() == ["Leave site?"]
}

// The button that opens a form, one of its controls, and what to type there if it isn't clicked.
const changes: List<(Text, Text, Text?)> = [
  ("Add a license", "Name", "Ohio CPA"),
  ("Add a license", "Deadline", "2027-12-31"),
  ("Edit State CPA", "Subject 1", "Law"),
  ("Edit State CPA", "Webinar cap", "4"),
  ("Edit State CPA", "Most hours carried in", "4"),
  ("Edit State CPA", "Remove subject 1", none),
  ("Log a course", "Credit hours", "2"),
  ("Log a course", "Could count as", "Ethics,"),
  ("Edit Auditing Revenue", "Taken as", "Webinar"),
  ("Edit Auditing Revenue", "Accepted by State CPA", none),
]

test "no change in a form is lost to Escape or a reload without a question" {
  set_time_limit(120s)
  (opener, control, typed) = changes[each(0..changes.size)]
  tab = open_example()
  tab.click(opener)
  if typed is some(text) { tab.type(control, text) } else { tab.click(control) }
  tab.press_in("Save", "escape")
  expect tab.is_visible("Discard your changes?")
  tab.click("Keep editing")
  expect tab.is_visible("Save")
  tab.reload()
  expect tab.browser_messages() == ["Leave site?"]
}

test "nothing is asked if there's nothing to lose" {
  tab = open_example()
  opener = each("Add a license", "Edit State CPA", "Log a course", "Edit Auditing Revenue")
  tab.click(opener)
  tab.press("escape")
  expect tab.count(css("dialog")) == 0
  tab.click(opener)
  tab.reload()
  expect tab.browser_messages().is_empty()
}
