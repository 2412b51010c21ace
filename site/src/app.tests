// The page as a whole. Each part has its tests beside it, in views/.
import clock { FakeClock }
import test_tabs { css }
import ./rules/course { Course }
import ./rules/hours { Hours }
import ./rules/samples {
  carrying, course_of, day, license_for, license_with, studied, taken, year_of,
}
import ./visits { fill_in_course, open_example, open_with, preview, remaining, subjects_of }

with test_tabs, Clock = visits.noon_on_january_8()

test "the example in README.md runs as shown, on any day" {
  set_time_limit(120s)
  date = day(each("2027-01-01", "2027-01-08", "2028-02-29", "2031-12-31"))
  with Clock = FakeClock { ms: (date.start_of_day() + 12h).ms() } {
    tab = test_tabs.open_tab("/")
    tab.click("Add a license")
    tab.click("Add a minimum")
    for (field, text) in [
      ("Name", "CPA"),
      ("Cycle starts", "{date.year}-01-01"),
      ("Deadline", "{date.year + 1}-12-31"),
      ("Subject 1", "Ethics"),
      ("Hours for subject 1", "4"),
      ("Subject 2", "Taxes"),
      ("Hours for subject 2", "8"),
      ("Total hours", "40"),
      ("Self-study cap", "10"),
    ] {
      tab.type(field, text)
    }

    tab.click("Save")
    var previews = List<Text>()
    for course in [
      taken("Tax Ethics", "{date}", 6, ["Ethics", "Taxes"]),
      Course { ..taken("Conduct", "{date}", 4, ["Ethics"]), format: :webinar },
      studied("Leases", "{date}", 12, ["Accounting"]),
    ] {
      fill_in_course(tab, course)
      previews.push(preview(tab).join(". "))
      tab.click("Save")
    }

    expect previews == [
      "40 → 34 h to go. 4 h Ethics, 2 h Taxes.",
      "34 → 30 h to go. 4 h Ethics. Moves 4 h of “Tax Ethics” to Taxes.",
      "30 → 20 h to go. 10 h any subject, 2 h over a cap.",
    ]
    expect tab.texts(css(".remaining > *")) == ["20 h to go", "20 of 40 h counted"]
    expect subjects_of(tab, "CPA")
      == ["Ethics 4 of 4: Met", "Taxes 6 of 8: 2 h left", "Any subject 10 of 28: 18 h left"]
    expect tab.texts(css(".cap")) == ["Self-study cap: 10 of 10 h used, 2 h not counted"]
    expect tab.texts(css("dd"))[2] == "20 h"
  }
}

test "today is the date where she is" {
  tab = test_tabs.open_blank_tab()
  tab.set_time_zone("Pacific/Auckland")
  tab.visit("/")
  tab.click("Explore an example")
  tab.click("Log a course")
  expect tab.value("Finished on") == "2027-01-09"
}

test "the page fits a phone" {
  tab = open_example()
  tab.resize(360, 740)
  expect not tab.overflows_horizontally(css("html"))
  tab.click(each("Log a course", "Edit State CPA", "Where the hours went for State CPA"))
  expect not tab.overflows_horizontally(css("dialog"))
}

test "clicking and typing at random breaks nothing" {
  set_time_limit(120s)
  open_example().run_random_steps(120)
}

test "a whole cycle of ten-minute courses is counted" {
  set_time_limit(120s)
  subjects: List<Text> = ["Ethics", "Tax", "Audit", "Fraud"]
  courses = List.filled_by(600, at => {
    pair = [subjects[at % 4], subjects[(at + 1) % 4]]
    course = course_of(0.2, pair, if at % 3 == 0 { :webinar } else { :self_study })
    Course { ..course, id: "{at}", title: "Lesson {at}" }
  })

  minimums: List<(Str, Hours)> = [("Ethics", 4), ("Tax", 40), ("Audit", 40), ("Fraud", 30)]
  tab = open_with([license_for(120, minimums, [(:self_study, 60)])], courses)
  expect remaining(tab) == ["20 h to go"]
}

test "a license that has a cycle for every year since 1980 is counted" {
  set_time_limit(120s)
  cycles = List.filled_by(48, at => carrying(year_of(1980 + at, 20, [("Ethics", 2)]), 18))

  // Each year earns a quarter of an hour more than it needs.
  courses = List.filled_by(47 * 9, at => {
    Course { ..taken("Lesson {at}", "{1980 + at / 9}-06-01", 2.25, ["Ethics"]), sponsor: "Guild" }
  })

  tab = open_with([license_with(cycles)], courses)
  expect remaining(tab) == ["8.25 h to go"] and tab.count(css(".kept .success")) == 47
  tab.click("Log a course")
  tab.type("Finished on", "1980-01-01")
  tab.type("Credit hours", "1")
  expect tab.texts(css(".change"))[0] == "8.25 → 7.25 h to go" and tab.count(css("mark")) == 47
}
