import test_tabs { css, wait }
import ./rules/course { Course }
import ./rules/hours { Hours }
import ./rules/license { License }
import ./rules/samples { carrying, course_of, day, license_for, license_with, taken, year_of }
import ./visits { open_example, open_with, remaining, subjects_of }

with test_tabs, Clock = visits.noon_on_january_8()

test "each card shows what remains for its deadline, after a reload too" {
  tab = open_example()
  tab.reload()
  expect tab.texts(css(".license h3")) == ["State CPA", "Fraud Examiner", "Enrolled Agent"]
  expect tab.texts(css(".license .badge")) == ["5 months left", "8 months left", "11 months left"]
  expect remaining(tab) == ["19.5 h to go", "3 h to go", "35 h to go"]
  expect tab.texts(css(".remaining small"))
    == ["60.5 of 80 h counted", "17 of 20 h counted", "37 of 72 h counted"]
  expect subjects_of(tab, "State CPA") == [
    "Accounting 12 of 12: Met",
    "Auditing 10 of 16: 6 h left",
    "Ethics 2 of 4: 2 h left",
    "Any subject 36.5 of 48: 11.5 h left",
  ]
  expect subjects_of(tab, "Enrolled Agent")
    == ["Ethics 2 of 6: 4 h left", "Taxes 35 of 66: 31 h left"]
  expect tab.texts(css(".cap"))
    == ["Self-study cap: 16 of 16 h used, 3 h not counted", "Self-study cap: 7 of 10 h used"]
  expect tab.texts(css(".pace")) == [
    "By itself, 6.5 h a month for 3 free months",
    "By itself, 0.5 h a month for 6 free months",
    "By itself, 3.9 h a month for 9 free months",
  ]
}

test "a subject's bar is as full as its minimum" {
  tab = open_with([license_for(4, [("Ethics", 4)])], [course_of(1, ["Ethics"])])
  expect tab.attribute(css(".fill"), "style") == "width: 25%;"
}

test "a deadline arrives and passes while the tab is open" {
  tab = open_with([License { ..license_for(4), due_on: day("2027-01-09") }])
  expect tab.texts(css(".license .badge")) == ["1 day left"]
  wait(24h)
  expect tab.texts(css(".license .badge")) == ["Due today"] and remaining(tab) == ["4 h to go"]
  wait(24h)
  expect tab.texts(css(".license .badge")) == ["Ended"] and remaining(tab) == ["4 h short"]
}

test "a deadline is highlighted from 60 days before, and has a pace to its last day" {
  (due_on, badge, paces) = [
    ("2027-03-10", "badge", 1),
    ("2027-03-09", "badge warning", 1),
    ("2027-01-08", "badge warning", 1),
    ("2027-01-07", "badge danger", 0),
  ][each(0..4)]
  tab = open_with([License { ..license_for(4), due_on: day(due_on) }])
  expect tab.attribute(css(".license .badge"), "class") == badge
    and tab.count(css(".pace")) == paces
}

test "today is the date where she is" {
  tab = test_tabs.open_blank_tab()
  tab.set_time_zone("Pacific/Auckland")
  tab.visit("/")
  tab.click("Explore an example")
  tab.click("Log a course")
  expect tab.value("Finished on") == "2027-01-09"
}

test "the page fits a phone" {
  tab = open_example()
  tab.resize(360, 740)
  expect not tab.overflows_horizontally(css("html"))
  tab.click(each("Log a course", "Edit State CPA", "Where the hours went for State CPA"))
  expect not tab.overflows_horizontally(css("dialog"))
}

test "clicking and typing at random breaks nothing" {
  set_time_limit(120s)
  open_example().run_random_steps(120)
}

test "a whole cycle of ten-minute courses is counted" {
  set_time_limit(120s)
  subjects: List<Text> = ["Ethics", "Tax", "Audit", "Fraud"]
  courses = List.filled_by(600, at => {
    pair = [subjects[at % 4], subjects[(at + 1) % 4]]
    course = course_of(0.2, pair, if at % 3 == 0 { :webinar } else { :self_study })
    Course { ..course, id: "{at}", title: "Lesson {at}" }
  })

  minimums: List<(Str, Hours)> = [("Ethics", 4), ("Tax", 40), ("Audit", 40), ("Fraud", 30)]
  tab = open_with([license_for(120, minimums, [(:self_study, 60)])], courses)
  expect remaining(tab) == ["20 h to go"]
}

test "a license that has a cycle for every year since 1980 is counted" {
  set_time_limit(120s)
  cycles = List.filled_by(48, at => carrying(year_of(1980 + at, 20, [("Ethics", 2)]), 18))

  // Each year earns a quarter of an hour more than it needs.
  courses = List.filled_by(47 * 9, at => {
    Course { ..taken("Lesson {at}", "{1980 + at / 9}-06-01", 2.25, ["Ethics"]), sponsor: "Guild" }
  })

  tab = open_with([license_with(cycles)], courses)
  expect remaining(tab) == ["8.25 h to go"] and tab.count(css(".kept .success")) == 47
  tab.click("Log a course")
  tab.type("Finished on", "1980-01-01")
  tab.type("Credit hours", "1")
  expect tab.texts(css(".change"))[0] == "8.25 → 7.25 h to go" and tab.count(css("mark")) == 47
}
