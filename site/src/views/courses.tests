import test_tabs { css }
import ../rules/samples { course_of, license_for }
import ../visits { open_example, open_with, remaining }

with test_tabs, Clock = visits.noon_on_january_8()

test "the newest course is first, and one hour serves a different subject in each license" {
  tab = open_example()
  expect tab.texts(css("tbody .course b"))[..3]
    == ["When to Blow the Whistle", "Taxing Digital Assets", "Red Flags in the Ledger"]
  tab.type(css("#courses input[type=search]"), "red flags")
  tab.press("enter")
  expect tab.texts(css("tbody .course small")) == ["Auditing or Fraud · State Society"]
  expect tab.texts(css("tbody tr > *"))[1..4] == ["Nov 5, 2026", "In person", "8"]
  expect tab.texts(css(".uses li")) == ["State CPA: 8 h Auditing", "Fraud Examiner: 8 h Fraud"]
}

test "a course that's edited out of the cycle stays in the log, and counts for nothing" {
  tab = open_with([license_for(10)], [course_of(4, ["Tax"])])
  tab.click("Edit In person Tax")
  tab.type("Finished on", "2026-12-31")
  expect tab.is_visible("Outside this license's cycle.") and tab.is_visible("6 → 10 h to go")
  tab.click("Save")
  expect remaining(tab) == ["10 h to go"]
  expect tab.texts(css(".uses li")) == ["No license counts this"]
}

test "correcting a course's hours keeps the rest of it" {
  tab = open_example()
  tab.click("Edit Red Flags in the Ledger")
  tab.type("Credit hours", "10")
  tab.click("Save")
  expect remaining(tab) == ["17.5 h to go", "1 h to go", "35 h to go"]
  expect tab.texts(css("tbody .course small"))[2] == "Auditing or Fraud · State Society"
  expect tab.is_visible("37 of 72 h counted")
}

test "a course that a board had refused counts once she ticks it" {
  tab = open_example()
  tab.click("Edit Red Flags in the Ledger")
  expect tab.is_checked("Accepted by State CPA")
    and not tab.is_checked("Accepted by Enrolled Agent")
  tab.click("Accepted by Enrolled Agent")
  tab.click("Save")
  expect tab.is_visible("45 of 72 h counted")
}
