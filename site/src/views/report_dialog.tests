import test_tabs { BrowserTab, css }
import ../rules/course { Course, Format }
import ../rules/license { Cycle }
import ../rules/samples {
  capped_cpa, course_of, day, license_for, license_with, studied, taken, year_of,
}
import ../visits { csv_of, delete, note_for, open_with, remaining, store_log }

with test_tabs, Clock = visits.noon_on_january_8()

// With the hours over the cap, the bars stand for 30 hours, so each hour is 10 units high.
fn open_report() -> BrowserTab {
  license = license_for(28, [("Ethics", 4), ("Tax", 6)], [(:self_study, 3)])
  reading = Course { ..course_of(5, [], :self_study), title: "Reading" }
  summit = Course { ..course_of(6, ["Ethics", "Tax"]), title: "Summit", sponsor: "Guild" }
  tab = open_with([license], [reading, summit])
  tab.click("Where the hours went for CPA")
  tab
}

test "the diagram's labels and bars agree with the hours" {
  tab = open_report()
  expect tab.texts(css(".source text")) == ["Summit", "6 h", "Reading", "5 h"]
  expect tab.texts(css(".sink text")).join(" | ")
    == "Ethics | 4 h | Tax | 2 h, 4 h left | Any subject | 3 h, 15 h left | Over a cap | 2 h"
  tax = ".sink:nth-of-type(4)"
  expect tab.attribute(css("{tax} .lacking"), "height") == "60"
  expect tab.attribute(css("{tax} .minimum"), "height") == "20"
  expect tab.attribute(css("{tax} .minimum"), "y") == "48"

  // The summit's last two hours run to the top of that bar.
  path = tab.attribute(css(".source:first-of-type path:last-of-type"), "d") else ""
  expect path == "M232 40 C421 40 421 48 610 48 v20 C421 68 421 60 232 60 Z"
}

test "the table and its CSV account for every hour" {
  tab = open_report()
  expect tab.texts(css("dialog tbody tr > :nth-child(4)"))
    == ["Any subject", "Over a cap", "Ethics", "Tax"]
  expect tab.texts(css("dialog tbody tr > :nth-child(5)")) == ["3", "2", "4", "2"]
  tab.click("Download CSV")
  expect tab.downloads()[0].text().lines()[1..] == [
    "2027-01-04,Reading,,Self-study,Any subject,3.00,3.00,",
    "2027-01-04,Reading,,Self-study,Over a cap,2.00,0.00,",
    "2027-01-04,Summit,Guild,In person,Ethics,4.00,4.00,",
    "2027-01-04,Summit,Guild,In person,Tax,2.00,2.00,",
  ]
}

test "the report is for the license that she chose, with its dates and its total" {
  tab = visits.open_example()
  tab.click("Where the hours went for Fraud Examiner")
  expect tab.texts(css("dialog hgroup > *"))
    == ["Fraud Examiner", "17 h counted from Oct 1, 2026 to Sep 30, 2027"]
  expect tab.texts(css("dialog tbody tr > :nth-child(2)"))
    == ["Nov 5, 2026", "Nov 24, 2026", "Dec 6, 2026"]
}

test "a license with no courses says so" {
  tab = open_with([license_for(10)])
  tab.click("Where the hours went for CPA")
  expect tab.is_visible("No course counts toward this cycle yet.")
  tab.click("Close")
  expect tab.count(css("dialog")) == 0
}

const texas_society = "Texas Society of Certified Public Accountants"

test "a row names its course's sponsor, if it has one, on screen and in print" {
  leases = Course { ..course_of(3), id: "leases", title: "Leases", sponsor: texas_society }
  tab = open_with([license_for(10)], [leases, Course { ..course_of(2), title: "Trusts" }])
  tab.click("Where the hours went for CPA")
  tab.set_printing(each(false, true))
  expect tab.texts(css("dialog tbody tr")) == [
    "Leases {texas_society} Jan 4, 2027 In person Any subject 3",
    "Trusts Jan 4, 2027 In person Any subject 2",
  ]
}

test "each row says all that its entry does, with nothing cut off, on a screen or on paper" {
  set_time_limit(120s)
  names: List<Text> = [texas_society, "{texas_society} and the {texas_society}", "W".repeat(70)]
  courses = List.filled_by(9, at => Course {
    ..course_of(10.25, [names[0]], Format.all[at % 4]),
    id: "{at}",
    title: "{at}{names[at / 3]}",
    sponsor: names[at % 3],
  })

  license = license_for(100, [(names[0], 20)])
  tab = open_with([license], courses)
  tab.click("Where the hours went for CPA")

  // An A4 sheet has 718 pixels between its margins.
  (width, is_printing) = each((1280, false), (360, false), (718, true))
  tab.resize(width, 4000)
  tab.set_printing(is_printing)
  rows = report.entries(Standing(license.current(), courses)).map(it => {
    "{it.title} {it.sponsor} Jan 4, 2027 {it.format} {it.use} {figure(it.hours.units)}"
  })

  expect tab.texts(css("dialog tbody tr")) == rows
  expect not tab.overflows_horizontally(css("dialog, dialog div:has(table), dialog tbody *"))
}

// This is how a log was saved before cycles were kept.
fn old_log_of_45_courses() -> Text {
  courses = List.filled_by(45, at => {
    `{"id":"#","title":"Lesson #","sponsor":"Guild","taken_on":"2026-03-02","hours":1.50,`.replace(
      "#",
      "{at}",
    ) + `"format":"webinar","subjects":["Ethics"],"refused_by":[]}`
  })

  `{"licenses":[{"id":"cpa","name":"CPA","starts_on":"2026-01-01","due_on":"2027-12-31",`
    + `"required":80.00,"minimums":[{"subject":"Ethics","hours":4.00}],"caps":[["webinar",60.00]]}],`
    + `"courses":[`
    + courses.join(",")
    + `],"busy_months":[2,3,4],"is_example":false}`
}

test "an old log of 45 courses has its figures, and its report starts with the buttons and table" {
  tab = test_tabs.open_tab("/")
  tab.resize(1280, 800)
  store_log(tab, old_log_of_45_courses())
  expect tab.texts(css(".remaining > *")) == ["20 h to go", "60 of 80 h counted"]
  tab.click("Where the hours went for CPA")
  rows = tab.bounding_boxes(css("dialog tbody .course"))
  for box in [tab.bounding_box("Print"), tab.bounding_box("Download CSV"), rows[0]] {
    expect 0.0 < box.y and box.y + box.height < 400.0
  }

  // One course is split between two subjects.
  expect rows.size == 46 and rows[45].y < tab.bounding_box(css("dialog > svg")).y
}

test "with any report open, the whole page has only that report's text to print" {
  set_time_limit(120s)
  tab = visits.open_next_cpa()

  // This leaves a toast on the screen, and the current cycle with no course or with one.
  tab.click("Edit Conduct")
  if each(false, true) { tab.type("Finished on", "2027-01-04") }
  tab.click("Save")
  delete(tab, "Update")
  tab.click("Where the hours went for {each("CPA", "CPA, {visits.ended_dates}")}")
  tab.set_printing(true)
  expect tab.texts(css("body")) == tab.texts(css("dialog.report"))
  expect not tab.has_text(css("body"), "Deleted Update")

  tab.set_printing(false)
  expect tab.has_text(css("body"), "Deleted Update")
  tab.click("Close")
  tab.set_printing(true)
  expect tab.is_visible("Monthly pace") and visits.remaining(tab).size == 1
}

const payroll = studied("Payroll", "2026-03-01", 6)
const rules = studied("Rules", "2026-08-01", 4, ["Ethics"])
const conference = taken("Conference", "2026-10-01", 30)

fn self_study_line(tab: BrowserTab) -> Text { tab.texts(css(".cap"))[1] }

test "a course that counts ahead has a note on screen, in print and in the CSV" {
  set_time_limit(120s)
  ended = Cycle { ..capped_cpa.current(), due_on: day("2026-12-31") }
  (license, name) = each(
    (capped_cpa, "CPA"),
    (license_with([ended, year_of(2027, 40)]), "CPA, Jan 1, 2026 to Dec 31, 2026"),
  )

  tab = open_with([license], [Course { ..payroll, hours: 10 }, rules, conference])
  if license == capped_cpa {
    expect remaining(tab) == ["Complete"]
    expect self_study_line(tab)
      == "Self-study cap: 10 of 10 h used, 4 h not counted, 4 h counted out of date order"
  } else {
    expect not tab.has_text(css("#licenses"), "out of date order")
  }

  expect csv_of(tab, name) == [
    "2026-03-01,Payroll,,Self-study,Any subject,6.00,6.00,",
    "2026-03-01,Payroll,,Self-study,Over a cap,4.00,0.00,",
    "2026-08-01,Rules,,Self-study,Ethics,4.00,4.00,\"{note_for("4")}\"",
    "2026-10-01,Conference,,In person,Any subject,30.00,30.00,",
  ]
  tab.click("Where the hours went for {name}")
  tab.set_printing(each(false, true))
  expect tab.texts(css("dialog tbody tr")) == [
    "Payroll Mar 1, 2026 Self-study Any subject 6",
    "Payroll Mar 1, 2026 Self-study Over a cap 4",
    "Rules {note_for("4")} Aug 1, 2026 Self-study Ethics 4",
    "Conference Oct 1, 2026 In person Any subject 30",
  ]
}

test "the note has just the hours beyond date order, and goes when there are none" {
  tab = open_with(
    [capped_cpa],
    [Course { ..payroll, hours: 8 }, Course { ..rules, hours: 6 }, conference],
  )
  expect self_study_line(tab)
    == "Self-study cap: 10 of 10 h used, 4 h not counted, 2 h counted out of date order"
  expect csv_of(tab, "CPA")[..4] == [
    "2026-03-01,Payroll,,Self-study,Any subject,6.00,6.00,",
    "2026-03-01,Payroll,,Self-study,Over a cap,2.00,0.00,",
    "2026-08-01,Rules,,Self-study,Ethics,4.00,4.00,\"{note_for("2")}\"",
    "2026-08-01,Rules,,Self-study,Over a cap,2.00,0.00,",
  ]

  tab.click("Edit Payroll")
  tab.type("Credit hours", "6")
  tab.click("Save")
  expect self_study_line(tab) == "Self-study cap: 10 of 10 h used, 2 h not counted"
  expect csv_of(tab, "CPA").all(line => line.ends_with(".00,"))
  tab.click("Where the hours went for CPA")
  expect tab.texts(css("dialog tbody .course")) == ["Payroll", "Rules", "Rules", "Conference"]
}

test "the note stays on its row when the table is sorted another way" {
  tab = open_with([capped_cpa], [Course { ..payroll, hours: 8 }, Course { ..rules, hours: 6 }])
  tab.click("Where the hours went for CPA")
  tab.click(css("dialog th button", text: "Hours"))
  expect tab.texts(css("dialog tbody tr")) == [
    "Payroll Mar 1, 2026 Self-study Over a cap 2",
    "Rules Aug 1, 2026 Self-study Over a cap 2",
    "Rules {note_for("2")} Aug 1, 2026 Self-study Ethics 4",
    "Payroll Mar 1, 2026 Self-study Any subject 6",
  ]
}
