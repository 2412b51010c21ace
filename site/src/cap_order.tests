// Filling a cap by date, as she meets it on the page.
import test_tabs { BrowserTab, css }
import ./rules/course { Course }
import ./rules/hours { Hours }
import ./rules/license { Cycle, License }
import ./rules/samples { carrying, license_for, license_with, studied, taken, year_of }
import ./visits {
  csv_of, delete, fill_in_course, note_for, open_with, preview, refusal, remaining, subjects_of,
  uses,
}

with test_tabs, Clock = visits.noon_on_january_8()

const cpa = samples.capped_cpa
const leases = studied("Leases", "2026-06-01", 8)
const payroll = studied("Payroll", "2026-03-01", 6)
const rules = studied("Rules", "2026-08-01", 4, ["Ethics"])

fn open_and_log(courses: [Course], licenses: List<License> = [cpa]) -> BrowserTab {
  tab = open_with(licenses)
  for course in courses {
    fill_in_course(tab, course)
    tab.click("Save")
  }

  tab
}

const leases_split: List<Text> = [
  "Leases, CPA: 4 h any subject, 4 h over a cap",
  "Payroll, CPA: 6 h any subject",
]

test "an old certificate moves a later course over the cap, as its preview said" {
  tab = open_and_log([leases])
  fill_in_course(tab, payroll)
  expect preview(tab) == ["32 → 30 h to go", "6 h any subject. Moves 4 h of “Leases” over a cap."]
  tab.click("Save")
  expect uses(tab) == leases_split and remaining(tab) == ["30 h to go"]
  expect tab.texts(css(".cap"))[1] == "Self-study cap: 10 of 10 h used, 4 h not counted"
}

// This is how a log was saved while caps were filled as the courses were logged.
const old_backup = `{"licenses":[{"id":"cpa","name":"CPA","starts_on":"2026-01-01",`
  + `"due_on":"2027-12-31","required":40.00,"minimums":[{"subject":"Ethics","hours":4.00}],`
  + `"caps":[["self_study",10.00],["webinar",5.00]]}],"courses":[`
  + `{"id":"a","title":"Leases","taken_on":"2026-06-01","hours":8.00,"format":"self_study"},`
  + `{"id":"b","title":"Payroll","taken_on":"2026-03-01","hours":6.00,"format":"self_study"}]}`

test "the report is the same in either order of logging, and from an old backup" {
  log = each([leases, payroll][..], [payroll, leases][..], [])
  tab = open_and_log(log, licenses: if log.is_empty() { [] } else { [cpa] })
  if log.is_empty() { visits.choose_backup(tab, old_backup) }
  expect csv_of(tab, "CPA") == [
    "2026-03-01,Payroll,,Self-study,Any subject,6.00,6.00,",
    "2026-06-01,Leases,,Self-study,Any subject,4.00,4.00,",
    "2026-06-01,Leases,,Self-study,Over a cap,4.00,0.00,",
  ]
}

test "the report's table, printout and diagram split the later course" {
  tab = open_with([cpa], [leases, payroll])
  tab.click("Where the hours went for CPA")
  tab.set_printing(each(false, true))
  expect tab.texts(css("dialog tbody tr")) == [
    "Payroll Mar 1, 2026 Self-study Any subject 6",
    "Leases Jun 1, 2026 Self-study Any subject 4",
    "Leases Jun 1, 2026 Self-study Over a cap 4",
  ]
  expect tab.texts(css(".source:has(.over-cap) text")) == ["Leases", "8 h"]
}

test "the cap follows a date that's changed" {
  tab = open_and_log([leases, payroll])
  tab.click("Edit Payroll")
  tab.type("Finished on", "2026-09-01")
  expect preview(tab) == ["No change", "2 h any subject, 4 h over a cap."]
  tab.click("Save")
  expect uses(tab)
    == ["Payroll, CPA: 2 h any subject, 4 h over a cap", "Leases, CPA: 8 h any subject"]
  expect remaining(tab) == ["30 h to go"]
}

test "the cap follows a deletion and its Undo" {
  tab = open_and_log([leases, payroll])
  delete(tab, "Payroll")
  expect uses(tab) == ["Leases, CPA: 8 h any subject"] and remaining(tab) == ["32 h to go"]
  tab.click("Undo")
  expect uses(tab) == leases_split and remaining(tab) == ["30 h to go"]
}

test "an earlier course takes over a minimum, and the later one is all over the cap" {
  tab = open_and_log([rules, studied("Conduct", "2026-01-15", 12, ["Ethics"])])
  expect uses(tab)
    == ["Rules, CPA: 4 h over a cap", "Conduct, CPA: 4 h Ethics, 6 h any subject, 2 h over a cap"]
  expect subjects_of(tab, "CPA")[0] == "Ethics 4 of 4: Met" and remaining(tab) == ["30 h to go"]
}

const trusts = studied("Trusts", "2026-05-05", 7)
const estates = studied("Estates", "2026-05-05", 7)

test "courses of one day go as they were logged, and each cap is filled by itself" {
  briefing = Course { ..taken("Briefing", "2026-02-02", 6), format: :webinar }
  tab = open_and_log([trusts, estates, briefing])
  expect uses(tab).sorted() == [
    "Briefing, CPA: 5 h any subject, 1 h over a cap",
    "Estates, CPA: 3 h any subject, 4 h over a cap",
    "Trusts, CPA: 7 h any subject",
  ]
  expect remaining(tab) == ["25 h to go"]
}

test "a course that a license refused uses none of its cap" {
  terms = license_for(20, [], [(:self_study, 7)])
  agent = License { ..terms, id: "agent", name: "Agent", starts_on: cpa.starts_on }
  tab = open_and_log([leases], licenses: [cpa, agent])
  fill_in_course(tab, payroll)
  tab.click("Accepted by Agent")
  expect preview(tab)[2..] == ["No change", "Not counted."]
  tab.click("Save")
  expect uses(tab) == ["{leases_split[0]} Agent: 7 h any subject, 1 h over a cap", leases_split[1]]
  expect remaining(tab) == ["30 h to go", "13 h to go"]
}

const in_2025 = "Jan 1, 2025 to Dec 31, 2025"

fn cpa_after_2025(minimums: [(Str, Hours)] = []) -> License {
  kept = Cycle { ..year_of(2025, 8, minimums), caps: license_for(8, [], [(:self_study, 10)]).caps }
  license_with([kept, carrying(cpa.current(), 5)])
}

test "a kept cycle's cap is filled by date, and its spare hours carry" {
  log = [studied("Audit", "2025-11-03", 9), studied("Basis", "2025-02-03", 3)]
  tab = open_and_log(log, licenses: [cpa_after_2025()])
  expect uses(tab) == [
    "Audit, CPA, {in_2025}: 7 h any subject, 2 h over a cap",
    "Basis, CPA, {in_2025}: 3 h any subject",
  ]
  expect tab.texts(css(".carried")) == ["2 h carried in from the last cycle"]
  expect remaining(tab) == ["38 h to go"]
  tab.click("Edit CPA")
  tab.type("Cycle starts", "2025-12-31")
  expect refusal(tab) == "This cycle has to start after Dec 31, 2025, when the one before it ends."
}

test "the preview names each course that loses hours, with only those that it hadn't lost" {
  log = [studied("Audit", "2026-11-03", 1), studied("Basis", "2026-09-01", 5), leases]
  tab = open_with([cpa], log)
  fill_in_course(tab, payroll)
  expect tab.texts(css("form mark"))
    == ["Moves 4 h of “Leases” over a cap.", "Moves 2 h of “Basis” over a cap."]
}

test "an old certificate doesn't take the cap from the only course that meets a minimum" {
  tab = open_and_log([rules, taken("Update", "2026-09-01", 36)])
  fill_in_course(tab, studied("Payroll", "2026-03-01", 10))
  expect preview(tab) == ["No change", "6 h any subject, 4 h over a cap."]
  tab.click("Save")
  expect remaining(tab) == ["Complete"] and uses(tab)[1] == "Rules, CPA: 4 h Ethics"

  // Once another course meets it, the cap is filled by date.
  fill_in_course(tab, taken("Conduct", "2026-12-01", 4, ["Ethics"]))
  expect tab.texts(css("form mark")) == ["Moves 4 h of “Rules” over a cap."]
  tab.click("Save")
  expect uses(tab)[2..] == ["Rules, CPA: 4 h over a cap", "Payroll, CPA: 10 h any subject"]
}

test "the preview names hours that move over a cap in the cycle that a course leaves" {
  log = [
    studied("Basis", "2025-02-03", 10),
    studied("Rules", "2025-08-01", 4, ["Ethics"]),
    taken("Conduct", "2025-12-01", 4, ["Ethics"]),
    taken("Update", "2025-12-02", 20),
  ]
  tab = open_with([cpa_after_2025(minimums: [("Ethics", 4)])], log)
  tab.click("Edit Conduct")
  tab.type("Finished on", "2026-12-01")
  expect preview(tab)[2..] == [
    "Kept cycle, {in_2025}",
    "No change",
    "Moves 4 h of “Rules” to Ethics. Moves 4 h of “Basis” over a cap.",
  ]
}

test "a cap is filled from 600 courses that were logged newest first" {
  set_time_limit(120s)

  // Only the last hundred cover Ethics, so the first twenty of those count, and thirty others.
  log = List.filled_by(600, at => {
    date = cpa.starts_on.plus_days(1 + at / 2) else panic("it's in 2026")
    studied("Lesson {at}", "{date}", 0.2, if at < 500 { [] } else { ["Ethics"] })
  })

  tab = open_with([cpa], log.reversed())
  counted = csv_of(tab, "CPA").filter(line => not line.contains("Over a cap"))
  expect counted.size == 50 and remaining(tab) == ["30 h to go"]
  expect counted[29] == "2026-01-16,Lesson 28,,Self-study,Any subject,0.20,0.20,"
  expect counted[49] == "2026-09-18,Lesson 518,,Self-study,Ethics,0.20,0.20,\"{note_for("0.2")}\""
  fill_in_course(tab, studied("Payroll", "2026-01-01", 0.3))
  expect tab.texts(css("form mark"))
    == ["Moves 0.1 h of “Lesson 29” over a cap.", "Moves 0.2 h of “Lesson 28” over a cap."]
}
