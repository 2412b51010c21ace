import test_tabs { css }
import zone
import ../rules/hours { Figure, Hours }
import ../rules/license { License }
import ../rules/samples { course_of, day, license_due, license_for, taken }
import ../visits { delete, open_example, open_with }

with test_tabs, Clock = visits.noon_on_january_8()

test "the summary names the next deadline, and adds up the hours" {
  tab = open_example()
  expect tab.texts(css("h1")) == ["State CPA needs 19.5 h more by June 30, 2027."]
  expect tab.texts(css("dd")) == [
    "7 h",
    "0 h done so far",
    "43 h",
    "fills 57.5 h of need",
    "63.5 h",
    "worth 114.5 h of credit",
  ]
}

test "with no license, her courses are logged and are worth nothing yet" {
  tab = open_with([], [taken("Leases", "2026-06-01", 8)])
  expect tab.texts(css("h1")) == ["No cycle is under way."]
  expect tab.is_visible("Add a license to see what your courses count toward.")
  expect tab.texts(css("dd"))
    == ["0 h", "0 h done so far", "0 h", "fills 0 h of need", "8 h", "worth 0 h of credit"]
  tab.click("Log a course")
  expect tab.texts(css("dialog h2, dialog legend")) == ["New course"]
}

test "a finished license isn't what's next" {
  done = License { ..license_for(2), id: "done", name: "Done", due_on: day("2027-06-30") }
  tab = open_with([done, license_for(5)], [course_of(2)])
  expect tab.texts(css("h1")) == ["CPA needs 3 h more by December 31, 2027."]
  delete(tab, "CPA")
  expect tab.texts(css("h1")) == ["You have the hours for every coming deadline."]
}

test "a deadline with only busy months before it gets a warning" {
  tab = open_with([License { ..license_for(9), due_on: day("2027-03-31") }])
  expect tab.count(css(".alert")) == 0
  tab.click("January")
  expect tab.has_text(css(".alert"), "The plan leaves out 9 h for CPA")
  expect tab.is_visible("fills 0 h of need") and tab.is_visible("No free month before the deadline")
}

test "a cycle that ended short gets a warning" {
  tab = open_with([License { ..license_for(9), due_on: day("2027-01-07") }], [course_of(2)])
  expect tab.texts(css("h1")) == ["No cycle is under way."]
  expect tab.has_text(css(".alert"), "CPA ended 7 h short on Jan 7, 2027.")
}

test "a cycle that ended complete reminds her of the next" {
  tab = open_with([License { ..license_for(2), due_on: day("2027-01-07") }], [course_of(2)])
  expect tab.texts(css(".alert"))
    == ["CPA is complete, but its next cycle isn't being counted yet."]
}

test "a license that's due today is still next, and still planned" {
  tab = open_with([License { ..license_for(9), due_on: day("2027-01-08") }], [course_of(2)])
  expect tab.texts(css("h1")) == ["CPA needs 7 h more by January 8, 2027."]
  expect tab.texts(css("dd"))[..2] == ["7 h", "2 h done so far"]
}

test "a cycle that starts later in its only free month is given the days to take its hours" {
  license = License { ..license_for(10), starts_on: day("2027-01-15"), due_on: day("2027-04-30") }
  tab = open_with([license])
  expect tab.texts(css(".pace")) == ["Take 10 h from Jan 15 to Jan 31"]
  expect tab.texts(css(".alert"))
    == ["The plan leaves out CPA until its cycle starts. Take 10 h from Jan 15 to Jan 31."]
  tab.click("January")
  expect tab.texts(css(".pace")) == ["No free month before the deadline"]
  expect tab.has_text(css(".alert"), "10 h for CPA, since no month is free before Apr 30, 2027.")
}

test "days in another year are given with that year" {
  license = License { ..license_for(10), starts_on: day("2028-01-15"), due_on: day("2028-04-30") }
  expect open_with([license]).texts(css(".pace")) == ["Take 10 h from Jan 15 to Jan 31, 2028"]
}

const turning_days: List<Text> = [
  "2027-01-08", "2027-01-09", "2027-01-31", "2027-02-01", "2027-04-30", "2027-05-01", "2027-05-02",
  "2027-05-20", "2027-06-01",
]

test "a cycle is planned, or is given its first and last free day, unless it has none" {
  set_time_limit(120s)
  from = each(0..turning_days.size)
  (starts_on, due_on) = (day(turning_days[from]), day(turning_days[each(from..turning_days.size)]))
  free = starts_on.through(due_on)
    .filter(it => it.month is not 2..=4)
    .map(it => zone.format("%b %-d", it.start_of_day()))
  tab = open_with([License { ..license_for(5), starts_on, due_on }])
  (card, warning) = (tab.texts(css(".pace")).join(""), tab.texts(css(".alert")).join(""))
  expect card.contains("No free month") == free.is_empty()
  expect warning.contains("no month is free") == free.is_empty()
  if not free.is_empty() and not tab.is_visible("fills 5 h of need") {
    advice = "Take 5 h from {free[0]} to {free[free.size - 1]}"
    expect card == advice and warning.ends_with("{advice}.")
  }
}

fn warnings_for_may_1(required: Hours) -> List<Text> {
  tab = open_with([license_due(required, "2027-05-01")])
  tab.click("January")
  tab.texts(css(".alert"))
}

test "more than 8 h on her one free day gets a warning" {
  expect warnings_for_may_1(40) == ["CPA needs 40 h in 1 free day, which is more than 8 h a day."]
  expect warnings_for_may_1(8).is_empty() and warnings_for_may_1(8.01).size == 1
}

test "a planned license gets a warning just if it lacks more than 8 h for each free day" {
  set_time_limit(120s)
  starts_on = day(each("2026-01-01", "2027-01-15", "2027-03-10"))
  due_on = day(each("2027-05-01", "2027-05-31", "2027-06-15"))
  days = starts_on.through(due_on).count(it => it >= day("2027-01-08") and it.month is not 2..=4)
  earned = if starts_on < day("2027-01-04") { 300 } else { 0 }
  licenses = [("Full", 0), ("Over", 1)].map(((name, extra)) => {
    License {
      id: name,
      name,
      starts_on,
      due_on,
      required: Figure.units(earned + days * 800 + extra),
    }
  })

  expect open_with(licenses, [course_of(3)]).texts(css(".alert")) == [
    "Over needs {days * 8}.01 h in {days.with_noun("free day", "free days")}, which is more than 8 h a day.",
  ]
}
