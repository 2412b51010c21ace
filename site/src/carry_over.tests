// Carry-over, as she meets it on the page.
import test_tabs { BrowserTab, css }
import ./rules/course { Course }
import ./rules/samples { carrying, license_with, taken, year_of }
import ./visits {
  csv_of, delete, ended_dates, fill_in_course, kept_cycles, open_next_cpa, open_with, preview,
  refusal, remaining, remove_cycle, subjects_of, warnings,
}

with test_tabs, Clock = visits.noon_on_january_8()

// It's "" if the card says nothing of carried hours.
fn carried(tab: BrowserTab) -> Text {
  tab.texts(css(".carried")).join("").replace(" carried in from the last cycle", "")
}

fn independence(date: Str) -> Course { taken("Independence", date, 1, ["Ethics"]) }

test "spare hours lower the new cycle's shortfall, its pace and the plan, after a reload too" {
  tab = open_next_cpa()
  tab.reload()
  expect carried(tab) == "12 h"
  expect tab.texts(css(".remaining > *")) == ["68 h to go", "12 of 80 h counted"]
  expect subjects_of(tab, "CPA") == ["Ethics 0 of 4: 4 h left", "Any subject 12 of 76: 64 h left"]
  expect tab.texts(css(".cap")) == ["Self-study cap: 0 of 20 h used"]
  expect tab.texts(css(".pace")) == ["By itself, 3.8 h a month for 18 free months"]
  expect tab.texts(css("dd"))[2..]
    == ["68 h", "fills 68 h of need", "102 h", "worth 92 h of credit"]
}

test "no more than the limit carries, and nothing if that's blank" {
  (limit, hours, left) = each(("10", "10 h", "70"), ("0", "", "80"), (" ", "", "80"))
  tab = open_next_cpa(limit: limit)
  expect carried(tab) == hours and remaining(tab) == ["{left} h to go"]
}

test "nothing carries from a cycle that's short, until a late course completes it" {
  tab = open_next_cpa(ethics: 3)
  short = "{ended_dates}: 1 h short, 92 of 80 h counted, 1 h of Ethics missing"
  expect kept_cycles(tab) == [short] and warnings(tab).size == 1
  expect carried(tab) == "" and remaining(tab) == ["80 h to go"]
  is_in_time = each(true, false)
  fill_in_course(tab, independence(if is_in_time { "2026-12-31" } else { "2027-01-01" }))
  lines = preview(tab)
  tab.click("Save")
  if is_in_time {
    expect lines == [
      "80 → 67 h to go",
      "Carried in: 0 → 13 h.",
      "Kept cycle, {ended_dates}",
      "1 h short → Complete",
      "1 h Ethics.",
    ]
    expect warnings(tab).is_empty() and carried(tab) == "13 h" and remaining(tab) == ["67 h to go"]
  } else {
    expect lines == ["80 → 79 h to go", "1 h Ethics."]
    expect kept_cycles(tab) == [short] and remaining(tab) == ["79 h to go"]
  }
}

test "nothing carries from a cycle that's only settled" {
  tab = open_next_cpa(ethics: 3)
  tab.click("Settled with the board for CPA, {ended_dates}")
  expect warnings(tab).is_empty() and remaining(tab) == ["80 h to go"]
  expect tab.texts(css(".kept b")) == ["1 h short"]
  delete(tab, "Conduct")
  expect warnings(tab)
    == ["CPA ended 4 h short on Dec 31, 2026. Log any courses you left out, or ask its board."]
}

fn open_examiner() -> BrowserTab {
  cycles = List.filled_by(3, at => carrying(year_of(2025 + at, 20, [("Fraud", 10)]), 10))
  open_with(
    [license_with(cycles, "Examiner")],
    [taken("Schemes", "2025-05-05", 45, ["Fraud"]), taken("Flags", "2026-05-05", 14, ["Fraud"])],
  )
}

test "hours carry once, never fill a minimum, and follow a course that's deleted" {
  tab = open_examiner()
  dates = "Jan 1, 2026 to Dec 31, 2026"
  expect kept_cycles(tab)[0] == "{dates}: Complete, 24 of 20 h counted, 10 h carried in"
  expect carried(tab) == "4 h" and remaining(tab) == ["16 h to go"]
  expect tab.is_visible("worth 59 h of credit")
  delete(tab, "Flags")
  expect kept_cycles(tab)[0]
    == "{dates}: 10 h short, 10 of 20 h counted, 10 h carried in, 10 h of Fraud missing"
  expect carried(tab) == "" and remaining(tab) == ["20 h to go"]
  tab.click("Undo")
  expect remaining(tab) == ["16 h to go"]
}

test "no more carries than the total less its minimums" {
  cycles = List.filled_by(2, at => carrying(year_of(2026 + at, 24, [("Taxes", 22)]), 10))
  tab = open_with([license_with(cycles, "Agent")], [taken("Basis", "2026-05-05", 40, ["Taxes"])])
  expect carried(tab) == "2 h" and remaining(tab) == ["22 h to go"]
  expect subjects_of(tab, "Agent") == ["Taxes 0 of 22: 22 h left", "Any subject 2 of 2: Met"]
}

test "an overlap or a limit that can't be read is refused, and nothing carries over a gap" {
  tab = open_next_cpa()
  tab.click("Edit CPA")
  tab.type("Cycle starts", "2026-12-31")
  expect refusal(tab).starts_with("This cycle has to start after Dec 31, 2026")
  tab.type("Cycle starts", "2027-01-02")
  tab.type("Most hours carried in", "abc")
  expect refusal(tab)
    == "Most hours carried in: enter hours from 0 to 1000, such as 12.25, or leave it blank."
  tab.type("Most hours carried in", "20")
  expect refusal(tab) == "" and carried(tab) == "" and remaining(tab) == ["80 h to go"]
}

test "the carried hours follow a kept cycle that's corrected" {
  tab = open_next_cpa()
  tab.click("Edit CPA, {ended_dates}")
  tab.type("Total hours", "85")
  tab.click("Save")
  expect carried(tab) == "7 h" and remaining(tab) == ["73 h to go"]
}

test "they go with a cycle that's removed, and come back with Undo" {
  (name, left) = each(("CPA, {ended_dates}", "80 h to go"), ("CPA", "Complete"))
  tab = open_next_cpa()
  remove_cycle(tab, name)
  expect remaining(tab) == [left] and kept_cycles(tab).is_empty()
  expect tab.is_visible("Start next cycle") == (name == "CPA")
  tab.click("Undo")
  expect remaining(tab) == ["68 h to go"]
}

test "the new cycle's table, diagram and CSV have one entry for them" {
  tab = open_next_cpa()
  expect csv_of(tab, "CPA") == ["2025-01-01 to 2026-12-31,Carried over,,,Any subject,12.00,12.00,"]
  tab.click("Where the hours went for CPA")
  tab.set_printing(each(false, true))
  expect tab.texts(css("dialog hgroup p")) == ["12 h counted from Jan 1, 2027 to Dec 31, 2028"]
  expect tab.texts(css("dialog tbody tr")) == ["Carried over {ended_dates} Any subject 12"]
  expect tab.texts(css(".source text")) == ["Carried over, 12 h", ended_dates]
  expect tab.texts(css(".sink text"))
    == ["Ethics", "0 h, 4 h left", "Any subject", "12 h, 64 h left"]
}

test "a kept cycle's report lists what came in ahead of its courses, and says what carried on" {
  tab = open_examiner()
  name = "Examiner, Jan 1, 2026 to Dec 31, 2026"
  expect csv_of(tab, name) == [
    "2025-01-01 to 2025-12-31,Carried over,,,Any subject,10.00,10.00,",
    "2026-05-05,Flags,,In person,Fraud,10.00,10.00,",
    "2026-05-05,Flags,,In person,Any subject,4.00,4.00,",
  ]
  tab.click("Where the hours went for {name}")
  expect tab.texts(css("dialog hgroup p"))
    == ["24 h counted from Jan 1, 2026 to Dec 31, 2026", "4 h carried on to the next cycle"]
  expect tab.texts(css("dialog tbody .course")) == ["Carried over", "Flags", "Flags"]
  expect tab.texts(css(".source text:not(.amount)")) == ["Carried over, 10 h", "Flags"]
}

test "an edit's preview follows the carried hours through every later cycle" {
  tab = open_examiner()
  tab.click("Edit Schemes")
  tab.type("Credit hours", "22")
  expect preview(tab) == [
    "16 → 20 h to go",
    "Carried in: 4 → 0 h.",
    "Kept cycle, Jan 1, 2026 to Dec 31, 2026",
    "Complete → 4 h short",
    "Carried in: 10 → 2 h.",
    "Kept cycle, Jan 1, 2025 to Dec 31, 2025",
    "No change",
    "10 h Fraud, 12 h any subject.",
  ]
  tab.click("Save")
  expect remaining(tab) == ["20 h to go"] and tab.texts(css(".kept b")) == ["4 h short", "Complete"]
}

test "kept cycles, their forms and a preview of them fit a phone" {
  set_time_limit(120s)
  tab = open_next_cpa(ethics: 3)
  tab.resize(360, 740)
  expect not tab.overflows_horizontally(css("html, .kept"))
  tab.click("Edit CPA")
  expect not tab.overflows_horizontally(css("dialog"))
  tab.click("Cancel")
  fill_in_course(tab, independence("2026-12-31"))
  expect not tab.overflows_horizontally(css("dialog"))
  tab.click("Save")
  tab.click("Where the hours went for CPA")
  expect not tab.overflows_horizontally(css("dialog, dialog tbody *"))
}

test "clicking and typing at random among kept cycles breaks nothing" {
  set_time_limit(120s)
  open_examiner().run_random_steps(120)
}
