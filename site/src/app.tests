// The page as a whole. Each part has its tests beside it, in views/.
import test_tabs { css }
import ./rules/course { Course }
import ./rules/hours { Hours }
import ./rules/samples { carrying, course_of, license_for, license_with, taken, year_of }
import ./visits { open_example, open_with, remaining }

with test_tabs, Clock = visits.noon_on_january_8()

test "today is the date where she is" {
  tab = test_tabs.open_blank_tab()
  tab.set_time_zone("Pacific/Auckland")
  tab.visit("/")
  tab.click("Explore an example")
  tab.click("Log a course")
  expect tab.value("Finished on") == "2027-01-09"
}

test "the page fits a phone" {
  tab = open_example()
  tab.resize(360, 740)
  expect not tab.overflows_horizontally(css("html"))
  tab.click(each("Log a course", "Edit State CPA", "Where the hours went for State CPA"))
  expect not tab.overflows_horizontally(css("dialog"))
}

test "clicking and typing at random breaks nothing" {
  set_time_limit(120s)
  open_example().run_random_steps(120)
}

test "a whole cycle of ten-minute courses is counted" {
  set_time_limit(120s)
  subjects: List<Text> = ["Ethics", "Tax", "Audit", "Fraud"]
  courses = List.filled_by(600, at => {
    pair = [subjects[at % 4], subjects[(at + 1) % 4]]
    course = course_of(0.2, pair, if at % 3 == 0 { :webinar } else { :self_study })
    Course { ..course, id: "{at}", title: "Lesson {at}" }
  })

  minimums: List<(Str, Hours)> = [("Ethics", 4), ("Tax", 40), ("Audit", 40), ("Fraud", 30)]
  tab = open_with([license_for(120, minimums, [(:self_study, 60)])], courses)
  expect remaining(tab) == ["20 h to go"]
}

test "a license that has a cycle for every year since 1980 is counted" {
  set_time_limit(120s)
  cycles = List.filled_by(48, at => carrying(year_of(1980 + at, 20, [("Ethics", 2)]), 18))

  // Each year earns a quarter of an hour more than it needs.
  courses = List.filled_by(47 * 9, at => {
    Course { ..taken("Lesson {at}", "{1980 + at / 9}-06-01", 2.25, ["Ethics"]), sponsor: "Guild" }
  })

  tab = open_with([license_with(cycles)], courses)
  expect remaining(tab) == ["8.25 h to go"] and tab.count(css(".kept .success")) == 47
  tab.click("Log a course")
  tab.type("Finished on", "1980-01-01")
  tab.type("Credit hours", "1")
  expect tab.texts(css(".change"))[0] == "8.25 → 7.25 h to go" and tab.count(css("mark")) == 47
}
