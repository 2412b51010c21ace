import test_tabs { BrowserTab, css }
import ../rules/course { Course }
import ../rules/license { License }
import ../rules/samples { course_of, day, license_due, license_for, taken }
import ../visits { open_example, open_with }

with test_tabs, Clock = visits.noon_on_january_8()

fn monthly(tab: BrowserTab) -> Text { tab.texts(css(".month strong")).join(", ") }

fn details(tab: BrowserTab, column: Int) -> List<Text> {
  tab.texts(css(".month:nth-child({column}) .details > *"))
}

test "the plan skips tax season, and names each month's subjects and deadlines" {
  tab = open_example()
  expect monthly(tab) == "7 h, Busy, Busy, Busy, 6.5 h, 6 h, 4 h, 4 h, 4 h, 4 h, 4 h, 3.5 h"
  expect details(tab, 1) == ["6 h Auditing", "1 h Ethics"]
  expect details(tab, 5) == ["3 h Ethics", "2 h Fraud", "1.5 h Taxes"]
  expect details(tab, 6) == ["6 h Taxes", "Jun 30: State CPA"]
}

test "changing the busy months moves the hours, and is remembered" {
  tab = open_with([License { ..license_for(9), due_on: day("2027-05-31") }])
  expect monthly(tab) == "5 h, Busy, Busy, Busy, 4 h"
  for month in ["January", "February", "April"] { tab.click(month) }

  tab.reload()
  expect monthly(tab) == "Busy, 3 h, Busy, 3 h, 3 h"
  expect tab.texts(css(".busy-months [aria-pressed=true]")) == ["Jan", "Mar"]
}

test "a busy month asks for nothing, and still shows what she logged in it" {
  tab = open_with([license_due(40, "2027-12-31")], [taken("Leases", "2027-01-05", 8)])
  tab.click("January")
  expect tab.texts(css("dt, dd"))[..3] == ["Left this month", "0 h", "it's a busy month"]
  expect monthly(tab).starts_with("Busy, ") and details(tab, 1) == ["8 h logged"]
  expect tab.texts(css(".pace")) == ["By itself, 4 h a month for 8 free months"]
}

test "the nearest deadline is planned first, whichever license was entered first" {
  far = License { ..license_for(8), id: "far", name: "Far", due_on: day("2027-06-30") }
  tab = open_with([far, License { ..license_for(6), due_on: day("2027-01-31") }])
  expect monthly(tab) == "6 h, Busy, Busy, Busy, 1 h, 1 h"
}

test "a column's parts are drawn to scale" {
  license = License { ..license_for(20, [("Ethics", 3)]), due_on: day("2027-05-31") }
  tab = open_with([license], [course_of(2)])
  expect details(tab, 1) == ["3 h Ethics", "5 h any subject", "2 h logged"]
  heights = ["logged", "on-subject", "on-anything"].map(
    part => tab.attribute(css(".month:first-child .{part}"), "style") else ""
  )
  expect heights == ["height: 20%;", "height: 30%;", "height: 50%;"]
}

test "a long plan shows one year until she asks for the rest" {
  tab = open_with([License { ..license_for(18), due_on: day("2028-12-31") }])
  expect tab.texts(css(".when")).last() == "Dec 2027"
  tab.click("Show all 24 months")
  expect tab.texts(css(".when")).last() == "Dec 2028" and tab.count(css(".month.busy")) == 6
}

test "a deadline that passed earlier this month isn't flagged" {
  past = License { ..license_for(8), id: "past", name: "Past", due_on: day("2027-01-07") }
  tab = open_with([past, License { ..license_for(6), due_on: day("2027-01-20") }])
  expect details(tab, 1) == ["6 h any subject", "Jan 20: CPA"]
}

test "a deadline on the first of a month gives that month one day's weight" {
  tab = open_with([license_due(40, "2027-05-01")])
  expect monthly(tab) == "39 h, Busy, Busy, Busy, 1 h" and tab.count(css(".alert")) == 0
  expect tab.texts(css(".pace")) == ["By itself, 38.8 h a month for 1 free month and 1 day"]
}

test "half a month gets half the weight, and taking January's hours leaves the others as they were" {
  license = license_due(25, "2027-06-15")
  tab = open_with([license])
  expect monthly(tab) == "10 h, Busy, Busy, Busy, 10 h, 5 h"
  expect tab.texts(css(".pace")) == ["By itself, 10 h a month for 2 free months and 15 days"]
  course = Course { ..course_of(10), taken_on: day("2027-01-05") }
  expect monthly(open_with([license], [course])) == "0 h, Busy, Busy, Busy, 10 h, 5 h"
}

test "a month that's a part for one license is whole for another" {
  tab = open_with([license_due(40, "2027-05-01", "A"), license_due(60, "2027-06-30", "B")])
  expect monthly(tab) == "39 h, Busy, Busy, Busy, 11 h, 10 h"
  expect tab.texts(css(".pace"))[1] == "By itself, 20 h a month for 3 free months"
}

test "a license with only a part month free is given its deadline in place of a pace" {
  tab = open_with([license_due(40, "2027-05-01")])
  tab.click("January")
  expect monthly(tab) == "Busy, Busy, Busy, Busy, 40 h"
  expect tab.texts(css(".pace")) == ["By itself, 40 h by May 1"]
}
