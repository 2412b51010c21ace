import test_tabs { BrowserTab, css, open_tab }
import ../visits { open_example, remaining, start_course, subjects_of }

with test_tabs, Clock = visits.noon_on_january_8()

test "a new course moves an earlier one's hours, just as its preview said" {
  tab = open_example()
  start_course(tab, "Consolidations", "4")
  tab.click("Accepted by Enrolled Agent")
  tab.type("Could count as", "accounting")
  tab.press("enter")
  tab.focus("Title")
  expect tab.texts(css(".change")) == ["19.5 → 15.5 h to go", "3 → 2 h to go", "No change"]
  expect tab.texts(css("form li small")) == [
    "4 h Accounting. Moves 4 h of “Auditing Revenue” to Auditing.",
    "4 h any subject.",
    "Not counted.",
  ]
  tab.click("Save")
  expect remaining(tab) == ["15.5 h to go", "2 h to go", "35 h to go"]
  expect subjects_of(tab, "State CPA")[..2]
    == ["Accounting 12 of 12: Met", "Auditing 14 of 16: 2 h left"]
}

test "self-study beyond a cap is shown, and doesn't count" {
  tab = open_example()
  start_course(tab, "Reading", "5")
  tab.type("Taken as", "Self-study")
  expect tab.texts(css("form li small"))
    == ["5 h over a cap.", "3 h any subject, 2 h over a cap.", "5 h any subject."]
  tab.click("Save")
  expect remaining(tab) == ["19.5 h to go", "2 h to go", "35 h to go"]
}

test "each mistake in a course is explained, and a canceled form starts afresh" {
  tab = open_example()
  start_course(tab, " ", "0")
  expect visits.refusal(tab) == "Give the course a title."
  tab.type("Title", "when to blow the whistle")
  expect tab.count(css("form .alert")) == 0
  expect visits.refusal(tab) == "Enter the hours that it earned."
  tab.type("Credit hours", "2")
  tab.type("Finished on", "2027-01-09")
  expect visits.refusal(tab) == "That day hasn't come. Log the course once you've taken it."
  tab.type("Finished on", "2026-12-06")
  expect visits.refusal(tab) == "You've already logged that course on that day."
  tab.click("Cancel")
  expect remaining(tab)[0] == "19.5 h to go"
  tab.click("Log a course")
  expect tab.value("Title") == "" and tab.value("Finished on") == "2027-01-08"
}

test "hours that can't be read aren't saved" {
  tab = open_example()
  start_course(tab, "Typo", each("two", "-1", "1001", "1.234"))
  tab.click("Save")
  expect tab.is_visible("Cancel") and remaining(tab)[0] == "19.5 h to go"
}

test "two tabs that log courses at the same time keep both" {
  first = open_example()
  second = open_tab("/")
  start_course(first, "One", "1")
  start_course(second, "Two", "2")
  first.click("Save")
  second.click("Save")
  expect remaining(first)[0] == "16.5 h to go" and remaining(second)[0] == "16.5 h to go"
}

test "two tabs that log the same course at the same time count it once" {
  first = open_example()
  second = open_tab("/")
  for tab in [first, second] { start_course(tab, "One", "1") }

  first.click("Save")
  expect visits.refusal(second) == "You've already logged that course on that day."
  expect remaining(first)[0] == "18.5 h to go"
}

test "a subject can be picked from the list, and a new one is pointed out" {
  tab = open_example()
  start_course(tab, "Circular 230", "2")
  tab.type("Could count as", "tax")
  tab.press("down")
  tab.press("enter")
  tab.type("Could count as", "Practice Rules")
  tab.focus("Title")
  expect tab.is_visible("None of your licenses has a minimum in “Practice Rules”.")
  tab.click("Save")
  expect tab.texts(css("tbody .course small"))[0] == "Taxes or Practice Rules"
}

test "a subject that's left in its field is saved with the course" {
  tab = open_example()
  start_course(tab, "Independence", "2")
  tab.type("Could count as", "ethics")
  tab.click("Save")
  expect subjects_of(tab, "State CPA")[2] == "Ethics 4 of 4: Met"
}

test "a form that was left open doesn't undo another tab's correction" {
  first = open_example()
  second = open_tab("/")
  for tab in [first, second] { tab.click("Edit Red Flags in the Ledger") }

  second.type("Credit hours", "1")
  second.click("Save")
  first.type("Sponsor", "Guild")
  expect visits.refusal(first)
    == "Another tab has changed this course. Open it again to see what's saved."
  expect remaining(second)[0] == "26.5 h to go"
}
