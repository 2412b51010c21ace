import test_tabs { BrowserTab, css, wait }
import ../rules/course { Course }
import ../rules/license { Cycle, License }
import ../rules/samples { course_of, day, license_for, license_with, saved_log, year_of }
import ../visits { open_with, refusal, remaining }

with test_tabs, Clock = visits.noon_on_january_8()

fn complaints(tab: BrowserTab) -> List<Text> { tab.texts(css(".correction span")) }

test "a saved license that ends before it starts, and asks for nothing, isn't called complete" {
  tab = open_with([License { ..license_for(0), due_on: day("2026-12-31") }], [course_of(2)])
  expect complaints(tab) == ["License “CPA”: The deadline is before the cycle starts."]
  expect remaining(tab).is_empty()
  tab.click("Correct License “CPA”")
  tab.type("Deadline", "2027-12-31")
  expect refusal(tab) == "Enter the total hours for the cycle."
  tab.type("Total hours", "10")
  tab.click("Save")
  expect complaints(tab).is_empty() and remaining(tab) == ["8 h to go"]
}

test "each fault is listed, and the figures wait for the last" {
  course = course_of(2, ["Ethics"])
  tab = open_with(
    [license_for(5, [("Ethics", 4), ("Ethics", 4)])],
    [course, Course { ..course, id: "again" }],
  )
  expect complaints(tab) == [
    "License “CPA”: Ethics is listed twice.",
    "Course “In person Ethics”: You've already logged that course on that day.",
  ]
  tab.click("Correct Course “In person Ethics”")
  tab.click("Delete")
  expect complaints(tab).size == 1 and remaining(tab).is_empty()
  tab.click("Correct License “CPA”")
  tab.click("Remove subject 2")
  tab.click("Save")
  expect remaining(tab) == ["3 h to go"]
}

test "a course that's dated in the future is pointed out until its day comes" {
  tab = open_with(
    [license_for(10)],
    [Course { ..course_of(2, ["Tax"]), taken_on: day("2027-01-09") }],
  )
  expect complaints(tab) == [
    "Course “In person Tax”: It's dated Jan 9, 2027, which hasn't come. The figures below treat it as taken.",
  ]
  expect remaining(tab) == ["8 h to go"]
  wait(24h)
  expect complaints(tab).is_empty()
}

test "a saved course in “ethics” counts toward a minimum in “Ethics”" {
  tab = open_with([license_for(4, [("Ethics", 4)])], [course_of(3, ["ethics"])])
  expect complaints(tab).is_empty() and remaining(tab) == ["1 h to go"]
}

test "a saved course that has one subject in two spellings counts once, and can be edited" {
  course = Course { ..course_of(3, ["ethics", "ETHICS"]), title: "Conduct" }
  tab = open_with([license_for(8, [("Ethics", 8)])], [course])
  expect remaining(tab) == ["5 h to go"]
  tab.click("Edit Conduct")
  tab.type("Credit hours", "4")
  tab.click("Save")
  expect remaining(tab) == ["4 h to go"]
}

test "a backup whose cycles overlap is opened for correction, and she may correct either one" {
  tab = test_tabs.open_tab("/")
  ended = Cycle { ..year_of(2026, 10), due_on: day("2027-01-02") }
  visits.choose_backup(tab, saved_log([license_with([ended, year_of(2027, 20)])]))
  kept = "License “CPA”, Jan 1, 2026 to Jan 2, 2027"
  expect complaints(tab) == [
    "{kept}: This cycle has to end before Jan 1, 2027, when the next one starts.",
    "License “CPA”: This cycle has to start after Jan 2, 2027, when the one before it ends.",
  ]
  expect remaining(tab).is_empty()
  if each(true, false) {
    tab.click("Correct {kept}")
    tab.type("Deadline", "2026-12-31")
  } else {
    tab.click("Correct License “CPA”")
    tab.type("Cycle starts", "2027-01-03")
  }

  expect refusal(tab) == "" and remaining(tab) == ["20 h to go"]
}

test "faults in several cycles of one license are corrected one at a time, in any order" {
  tab = open_with([license_with([year_of(2025, 0), year_of(2026, 0), year_of(2027, 0)])])
  buttons: List<Text> = [
    "Correct License “CPA”, Jan 1, 2025 to Dec 31, 2025",
    "Correct License “CPA”, Jan 1, 2026 to Dec 31, 2026",
    "Correct License “CPA”",
  ]
  first = each(0..3)
  for done in 0..3 {
    expect complaints(tab).size == 3 - done
    tab.click(buttons[(first + done) % 3])
    expect refusal(tab) == "Enter the total hours for the cycle."
    tab.type("Total hours", "10")
    expect refusal(tab) == ""
  }

  expect remaining(tab) == ["10 h to go"]
}

test "a faulty cycle can be removed while another still has a fault" {
  tab = open_with([license_with([year_of(2026, 0), year_of(2027, 0)])])
  tab.click("Correct License “CPA”")
  tab.click("Remove this cycle")
  expect complaints(tab) == ["License “CPA”: Enter the total hours for the cycle."]
}

test "a saved kept cycle is pointed out until its deadline has passed" {
  kept = Cycle { ..year_of(2026, 10), due_on: day("2027-01-08") }
  tab = open_with([license_with([kept, year_of(2028, 20)])])
  expect complaints(tab) == [
    "License “CPA”, Jan 1, 2026 to Jan 8, 2027: Its deadline hasn't passed. The figures below treat it as ended.",
  ]
  expect remaining(tab) == ["20 h to go"]
  wait(24h)
  expect complaints(tab).is_empty()
}
