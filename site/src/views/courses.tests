import test_tabs { css }
import ../rules/samples { course_of, license_for }
import ../visits { delete, open_example, open_with, remaining, start_course, store_log, stored_log }

with test_tabs, Clock = visits.noon_on_january_8()

test "the newest course is first, and one hour serves a different subject in each license" {
  tab = open_example()
  expect tab.texts(css("tbody .course b"))[..3]
    == ["When to Blow the Whistle", "Taxing Digital Assets", "Red Flags in the Ledger"]
  tab.type(css("#courses input[type=search]"), "red flags")
  tab.press("enter")
  expect tab.texts(css("tbody .course small")) == ["Auditing or Fraud · State Society"]
  expect tab.texts(css("tbody tr > *"))[1..4] == ["Nov 5, 2026", "In person", "8"]
  expect tab.texts(css(".uses li")) == ["State CPA: 8 h Auditing", "Fraud Examiner: 8 h Fraud"]
}

test "a course that's edited out of the cycle stays in the log, and counts for nothing" {
  tab = open_with([license_for(10)], [course_of(4, ["Tax"])])
  tab.click("Edit In person Tax")
  tab.type("Finished on", "2026-12-31")
  expect tab.is_visible("Outside this license's cycle.") and tab.is_visible("6 → 10 h to go")
  tab.click("Save")
  expect remaining(tab) == ["10 h to go"]
  expect tab.texts(css(".uses li")) == ["No license counts this"]
}

test "Undo puts a deleted course back just as it was" {
  tab = open_example()
  before = stored_log(tab)
  delete(tab, "Red Flags in the Ledger")
  expect remaining(tab) == ["27.5 h to go", "11 h to go", "35 h to go"]
  tab.click("Undo")
  expect before is not none and stored_log(tab) == before
}

test "correcting a course's hours keeps the rest of it" {
  tab = open_example()
  tab.click("Edit Red Flags in the Ledger")
  tab.type("Credit hours", "10")
  tab.click("Save")
  expect remaining(tab) == ["17.5 h to go", "1 h to go", "35 h to go"]
  expect tab.texts(css("tbody .course small"))[2] == "Auditing or Fraud · State Society"
  expect tab.is_visible("37 of 72 h counted")
}

test "Undo doesn't count a course twice, if she has logged it again" {
  tab = open_with([license_for(10)], [course_of(4, ["Tax"])])
  delete(tab, "In person Tax")
  start_course(tab, "In person Tax", "4")
  tab.type("Finished on", "2027-01-04")
  tab.click("Save")
  tab.click("Undo")
  expect remaining(tab) == ["6 h to go"]
  expect tab.is_visible("That can't be undone. You've already logged that course on that day.")
}

test "a course that a board had refused counts once she ticks it" {
  tab = open_example()
  tab.click("Edit Red Flags in the Ledger")
  expect tab.is_checked("Accepted by State CPA")
    and not tab.is_checked("Accepted by Enrolled Agent")
  tab.click("Accepted by Enrolled Agent")
  tab.click("Save")
  expect tab.is_visible("45 of 72 h counted")
}

test "Undo brings back what was deleted, even in a tab that had missed a change to it" {
  tab = open_with([license_for(10)], [course_of(4, ["Tax"])])
  newer = samples.saved_log([license_for(40)], [course_of(1, ["Tax"])])
  store_log(tab, newer, is_heard: false)
  delete(tab, each("CPA", "In person Tax"))
  tab.click("Undo")
  expect remaining(tab) == ["39 h to go"]
}
