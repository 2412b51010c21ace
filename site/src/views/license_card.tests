import test_tabs { css, wait }
import ../rules/course { Course }
import ../rules/license { License }
import ../rules/samples { capped_cpa, course_of, day, license_due, license_for, studied, taken }
import ../visits { open_example, open_with, remaining, subjects_of }

with test_tabs, Clock = visits.noon_on_january_8()

test "each card shows what remains for its deadline, after a reload too" {
  tab = open_example()
  tab.reload()
  expect tab.texts(css(".license h3")) == ["State CPA", "Fraud Examiner", "Enrolled Agent"]
  expect tab.texts(css(".license .badge")) == ["5 months left", "8 months left", "11 months left"]
  expect remaining(tab) == ["19.5 h to go", "3 h to go", "35 h to go"]
  expect tab.texts(css(".remaining small"))
    == ["60.5 of 80 h counted", "17 of 20 h counted", "37 of 72 h counted"]
  expect subjects_of(tab, "State CPA") == [
    "Accounting 12 of 12: Met",
    "Auditing 10 of 16: 6 h left",
    "Ethics 2 of 4: 2 h left",
    "Any subject 36.5 of 48: 11.5 h left",
  ]
  expect subjects_of(tab, "Enrolled Agent")
    == ["Ethics 2 of 6: 4 h left", "Taxes 35 of 66: 31 h left"]
  expect tab.texts(css(".cap"))
    == ["Self-study cap: 16 of 16 h used, 3 h not counted", "Self-study cap: 7 of 10 h used"]
  expect tab.texts(css(".pace")) == [
    "By itself, 6.5 h a month for 3 free months",
    "By itself, 0.5 h a month for 6 free months",
    "By itself, 3.9 h a month for 9 free months",
  ]
}

test "a subject's bar is as full as its minimum" {
  tab = open_with([license_for(4, [("Ethics", 4)])], [course_of(1, ["Ethics"])])
  expect tab.attribute(css(".fill"), "style") == "width: 25%;"
}

test "a deadline arrives and passes while the tab is open" {
  tab = open_with([License { ..license_for(4), due_on: day("2027-01-09") }])
  expect tab.texts(css(".license .badge")) == ["1 day left"]
  wait(24h)
  expect tab.texts(css(".license .badge")) == ["Due today"] and remaining(tab) == ["4 h to go"]
  wait(24h)
  expect tab.texts(css(".license .badge")) == ["Ended"] and remaining(tab) == ["4 h short"]
}

test "a deadline is counted in days from 90 days before, and in months until then" {
  (due_on, badge) = each(("2027-04-08", "90 days left"), ("2027-04-09", "3 months left"))
  expect open_with([license_due(40, due_on)]).texts(css(".license .badge")) == [badge]
}

test "a deadline is highlighted from 60 days before, and has a pace to its last day" {
  (due_on, badge, paces) = [
    ("2027-03-10", "badge", 1),
    ("2027-03-09", "badge warning", 1),
    ("2027-01-08", "badge warning", 1),
    ("2027-01-07", "badge danger", 0),
  ][each(0..4)]
  tab = open_with([License { ..license_for(4), due_on: day(due_on) }])
  expect tab.attribute(css(".license .badge"), "class") == badge
    and tab.count(css(".pace")) == paces
}

test "each cap's line has the sum of its own courses that count ahead" {
  license = License {
    ..capped_cpa,
    minimums: license_for(40, [("Ethics", 4), ("Tax", 3)]).minimums,
  }

  tab = open_with(
    [license],
    [
      studied("Conduct", "2026-09-01", 2.5, ["Ethics"]),
      studied("Basis", "2026-05-05", 12),
      studied("Trusts", "2026-05-05", 3, ["Tax"]),
      Course { ..taken("Briefing", "2026-02-02", 4.5), format: :webinar },
      Course { ..taken("Independence", "2026-03-02", 1.5, ["Ethics"]), format: :webinar },
    ],
  )

  expect tab.texts(css(".cap")) == [
    "Webinar cap: 5 of 5 h used, 1 h not counted, 1 h counted out of date order",
    "Self-study cap: 10 of 10 h used, 7.5 h not counted, 5.5 h counted out of date order",
  ]
}
