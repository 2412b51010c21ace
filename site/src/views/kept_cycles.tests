import test_tabs { BrowserTab, css }
import ../rules/license { Cycle, License }
import ../rules/samples { day, license_due, license_with, saved_log, taken, year_of }
import ../visits {
  click_each, csv_of, ended_dates, kept_cycles, open_ended_cpa, open_with, preview, refusal,
  remaining, remove_cycle, store_log, stored_log, warnings,
}

with test_tabs, Clock = visits.noon_on_january_8()

const in_2025 = "Jan 1, 2025 to Dec 31, 2025"
const in_2026 = "Jan 1, 2026 to Dec 31, 2026"

fn open_three_cycles() -> BrowserTab {
  open_with(
    [license_with([year_of(2025, 10), year_of(2026, 20, [("Ethics", 4)]), year_of(2027, 30)])],
    [
      taken("Leases", "2025-12-31", 12),
      taken("Trusts", "2026-01-01", 15),
      taken("Conduct", "2026-12-31", 1, ["Ethics"]),
      taken("Basis", "2027-01-01", 2),
    ],
  )
}

test "one card lists the kept cycles, newest first, and only the current one is planned" {
  tab = open_three_cycles()
  expect remaining(tab) == ["28 h to go"]
  expect kept_cycles(tab) == [
    "{in_2026}: 4 h short, 16 of 20 h counted, 3 h of Ethics missing",
    "{in_2025}: Complete, 12 of 10 h counted",
  ]
  expect warnings(tab)
    == ["CPA ended 4 h short on Dec 31, 2026. Log any courses you left out, or ask its board."]
  expect tab.texts(css("dd"))[2..] == ["28 h", "fills 28 h of need", "30 h", "worth 30 h of credit"]
}

test "each cycle has its own report, printout and CSV" {
  tab = open_three_cycles()
  expect csv_of(tab, "CPA") == ["2027-01-01,Basis,,In person,Any subject,2.00,2.00,"]
  expect csv_of(tab, "CPA, {in_2025}") == ["2025-12-31,Leases,,In person,Any subject,12.00,12.00,"]
  expect tab.downloads().map(it => it.name) == ["CPA.csv", "CPA 2025-01-01 to 2025-12-31.csv"]
  tab.click("Where the hours went for CPA, {in_2026}")
  tab.set_printing(each(false, true))
  expect tab.texts(css("dialog hgroup > *")) == ["CPA", "16 h counted from {in_2026}"]
  expect tab.texts(css("dialog tbody tr"))
    == ["Trusts Jan 1, 2026 In person Any subject 15", "Conduct Dec 31, 2026 In person Ethics 1"]
}

test "a kept cycle's report stays on that cycle when another tab removes an earlier one" {
  tab = open_three_cycles()
  tab.click("Where the hours went for CPA, {in_2026}")
  store_log(tab, saved_log([license_with([year_of(2026, 20), year_of(2027, 30)])]))
  expect tab.texts(css("dialog hgroup p")) == ["0 h counted from {in_2026}"]
}

test "the current cycle's report follows whichever is current" {
  cpa = License { ..license_due(40, "2027-12-31"), kept: [year_of(2025, 20)] }
  first = open_with([cpa], [taken("Leases", "2026-06-01", 8)])
  first.click("Where the hours went for CPA")
  second = test_tabs.open_tab("/")
  remove_cycle(second, "CPA")
  expect second.is_visible("Removed the cycle of CPA that's due Dec 31, 2027.")
  expect first.texts(css("dialog hgroup p")) == ["0 h counted from {in_2025}"]
  second.click("Undo")
  expect first.texts(css("dialog hgroup p")) == ["8 h counted from Jan 1, 2026 to Dec 31, 2027"]
}

test "a kept cycle's report is shown only while that cycle is kept" {
  first = open_three_cycles()
  first.click("Where the hours went for CPA, {in_2026}")
  second = test_tabs.open_tab("/")
  remove_cycle(second, each("CPA", "CPA, {in_2026}"))
  expect first.count(css("dialog")) == 0
  second.click("Undo")
  expect first.texts(css("dialog hgroup p")) == ["16 h counted from {in_2026}"]
}

test "a cycle of less than a month is followed by a whole one" {
  tab = open_with([License { ..license_due(4, "2026-12-31"), starts_on: day("2026-12-20") }])
  click_each(tab, ["Start next cycle of CPA", "Save"])
  expect tab.texts(css(".license header small")) == ["Jan 1, 2027 to Jan 31, 2027"]
  expect remaining(tab) == ["4 h to go"]
  expect kept_cycles(tab) == ["Dec 20, 2026 to Dec 31, 2026: 4 h short, 0 of 4 h counted"]
}

test "the ended cycle is kept on its own terms, after a reload or a restore too" {
  set_time_limit(120s)
  tab = open_ended_cpa()
  csv = csv_of(tab, "CPA")
  expect csv.has("2026-06-01,Reading,,Self-study,Over a cap,10.00,0.00,")
  tab.click("Start next cycle of CPA")
  expect tab.texts(css("dialog h2")) == ["Next cycle"]
  expect tab.texts(css("dialog footer button")) == ["Cancel", "Save"]
  tab.type("Total hours", "90")
  tab.type("Self-study cap", "")
  tab.click("Save")
  match each("saved", "reloaded", "restored") {
    "reloaded" => tab.reload()
    "restored" => {
      click_each(tab, ["Download a backup", "Erase everything", "Erase"])
      visits.choose_backup(tab, tab.downloads()[1].text())
    }
    else => {}
  }

  expect tab.texts(css(".license header small")) == ["Jan 1, 2027 to Dec 31, 2028"]
  expect remaining(tab) == ["90 h to go"] and warnings(tab).is_empty()
  expect kept_cycles(tab) == ["{ended_dates}: Complete, 92 of 80 h counted"]
  expect csv_of(tab, "CPA, {ended_dates}") == csv
}

test "two tabs that start the next cycle keep the ended one once" {
  first = open_ended_cpa()
  second = test_tabs.open_tab("/")
  for tab in [first, second] { tab.click("Start next cycle of CPA") }

  first.click("Save")
  expect refusal(second)
    == "Another tab has changed this license. Open it again to see what's saved."
  expect kept_cycles(first).size == 1 and kept_cycles(second).size == 1
}

test "neither the next cycle nor an edit of it can overlap the ended one" {
  tab = open_ended_cpa()
  for opener in ["Start next cycle of CPA", "Edit CPA"] {
    tab.click(opener)
    tab.type("Cycle starts", "2026-12-31")
    expect refusal(tab)
      == "This cycle has to start after Dec 31, 2026, when the one before it ends."
    tab.type("Cycle starts", "2027-01-01")
    expect refusal(tab) == "" and kept_cycles(tab).size == 1
  }
}

test "a license is renamed, deleted and brought back with all its cycles" {
  tab = open_three_cycles()
  kept = kept_cycles(tab)
  tab.click("Edit CPA")
  tab.type("Name", "Ohio CPA")
  tab.click("Save")
  expect warnings(tab)[0].starts_with("Ohio CPA ended 4 h short")
  tab.click("Edit Ohio CPA")
  tab.click("Delete license")
  expect kept_cycles(tab).is_empty()
  tab.click("Undo")
  expect kept_cycles(tab) == kept
}

test "a kept cycle is corrected under the usual checks, and the others stay as they are" {
  tab = open_three_cycles()
  tab.click("Edit CPA, {in_2026}")
  expect tab.texts(css("dialog h2")) == ["Edit kept cycle"]
  expect tab.texts(css("dialog footer button")) == ["Cancel", "Save"]
  tab.type("Total hours", "3")
  expect refusal(tab) == "The minimums add up to 4 h, which is more than the total."
  tab.type("Total hours", "25")
  tab.type("Deadline", "2027-01-01")
  expect refusal(tab) == "This cycle has to end before Jan 1, 2027, when the next one starts."
  tab.type("Deadline", "2026-12-30")
  expect refusal(tab) == "" and remaining(tab) == ["28 h to go"]
  expect kept_cycles(tab) == [
    "Jan 1, 2026 to Dec 30, 2026: 10 h short, 15 of 25 h counted, 4 h of Ethics missing",
    "{in_2025}: Complete, 12 of 10 h counted",
  ]
}

test "a kept cycle's deadline stays in the past, even if the next cycle is a year off" {
  tab = open_with([license_with([year_of(2026, 20), year_of(2028, 20)])])
  tab.click("Edit CPA, {in_2026}")
  tab.type("Deadline", "2027-01-08")
  expect refusal(tab) == "A kept cycle's deadline has to be in the past."
  tab.type("Deadline", "2027-01-07")
  expect refusal(tab) == ""
}

test "any cycle can be removed, and Undo puts the log back just as it was" {
  (name, left, kept) = each(
    ("CPA, {in_2025}", "28 h to go", in_2026),
    ("CPA, {in_2026}", "28 h to go", in_2025),
    ("CPA", "4 h short", in_2025),
  )
  tab = open_three_cycles()
  tab.click("July")
  before = stored_log(tab)
  remove_cycle(tab, name)
  expect remaining(tab) == [left] and tab.texts(css(".kept .dates")) == [kept]
  expect tab.count(css("#courses .course")) == 4
  tab.click("Undo")
  expect stored_log(tab) == before
}

test "removing the current cycle makes the ended one current, and that can't be removed" {
  tab = open_ended_cpa()
  tab.click("Start next cycle of CPA")
  tab.click("Save")
  remove_cycle(tab, "CPA")
  expect tab.texts(css(".license header small")) == [ended_dates]
  expect remaining(tab) == ["Complete"] and kept_cycles(tab).is_empty()
  tab.click(each("Edit CPA", "Start next cycle of CPA"))
  expect tab.is_visible("Save") and not tab.is_visible("Remove this cycle")
}

test "Undo doesn't put back a cycle whose dates have been taken, or whose license has gone" {
  tab = open_three_cycles()
  remove_cycle(tab, "CPA")
  tab.click("Start next cycle of CPA")
  tab.click("Save")
  is_gone = each(false, true)
  if is_gone { store_log(tab, saved_log([])) }
  before = stored_log(tab)
  tab.click("Undo")
  reason = if is_gone { "Its license has been deleted." } else { "This cycle has to end before" }
  expect tab.has_text(css(".toast"), "That can't be undone. {reason}")
  expect stored_log(tab) == before
}

test "a form that was left open doesn't remove a cycle that has since taken its place" {
  first = open_three_cycles()
  second = test_tabs.open_tab("/")
  second.click("Edit CPA, {in_2025}")
  remove_cycle(first, "CPA, {in_2025}")
  second.click("Remove this cycle")
  expect second.has_text(css("form .alert"), "Another tab has changed this license.")
  expect second.texts(css(".kept .dates")) == [in_2026]
}

test "erasing the log withdraws a cycle's Undo" {
  tab = open_three_cycles()
  remove_cycle(tab, "CPA")
  expect tab.is_visible("Undo")
  click_each(tab, ["Erase everything", "Erase"])
  expect not tab.is_visible("Undo")
}

const settled_2026 = "Settled with the board for CPA, {in_2026}"

test "settling a cycle takes away its warning and changes no figure, until she unmarks it" {
  tab = open_three_cycles()
  expect tab.count(css(".kept input")) == 1
  figures = tab.texts(css("dd, .license"))
  tab.click(settled_2026)
  tab.reload()
  expect tab.is_checked(settled_2026) and warnings(tab).is_empty()
  expect tab.texts(css("dd, .license")) == figures
  tab.click(settled_2026)
  expect not tab.is_checked(settled_2026) and warnings(tab).size == 1
}

test "the warning returns just while the shortfall is more than was settled" {
  tab = open_three_cycles()
  tab.click(settled_2026)
  for (total, count) in [("19", 0), ("20.01", 1), ("20", 0)] {
    tab.click("Edit CPA, {in_2026}")
    tab.type("Total hours", total)
    tab.click("Save")
    expect warnings(tab).size == count and tab.is_checked(settled_2026) == (count == 0)
  }
}

test "a settlement stays with its own cycle, and applies only while that's kept" {
  tab = open_with([license_with([Cycle { ..year_of(2025, 10), settled: 10 }])])
  expect warnings(tab).size == 1
  for _ in 0..2 {
    tab.click("Start next cycle of CPA")
    tab.click("Save")
  }

  expect warnings(tab).size == 1 and warnings(tab)[0].contains("10 h short on Dec 31, 2026")
}

test "a tab that slept settles no more than it showed, and brings back no deleted license" {
  tab = open_three_cycles()
  stored = stored_log(tab) else ""
  is_deleted = each(false, true)
  newer = if is_deleted { saved_log([]) } else { stored.replace("15.00", "14.00") }
  store_log(tab, newer, is_heard: false)
  tab.click(settled_2026)
  if is_deleted {
    expect stored_log(tab) == newer
    expect tab.has_text(css(".toast"), "Another tab has changed this license.")
  } else {
    expect warnings(tab)[0].contains("5 h short") and not tab.is_checked(settled_2026)
  }
}

test "the list of courses names a course's cycle if that's a kept one" {
  expect open_three_cycles().texts(css(".uses li")) == [
    "CPA: 2 h any subject",
    "CPA, {in_2026}: 1 h Ethics",
    "CPA, {in_2026}: 15 h any subject",
    "CPA, {in_2025}: 12 h any subject",
  ]
}

test "the preview shows the cycle that a course leaves, and the one that it falls in" {
  tab = open_three_cycles()
  tab.click("Edit Basis")
  tab.type("Finished on", "2026-12-31")
  expect preview(tab)
    == ["28 → 30 h to go", "Kept cycle, {in_2026}", "4 → 3 h short", "2 h any subject."]
  tab.type("Finished on", "2024-12-31")
  expect preview(tab) == ["28 → 30 h to go", "Outside this license's cycles."]
}

test "a license has one tick, which covers its kept cycles" {
  tab = open_three_cycles()
  tab.click("Edit Leases")
  tab.click("Accepted by CPA")
  expect preview(tab) == ["Kept cycle, {in_2025}", "Complete → 10 h short", "Not counted."]
  tab.click("Save")
  expect kept_cycles(tab)[1] == "{in_2025}: 10 h short, 0 of 10 h counted"
}

// How far the first card's pace and buttons are below its rows.
fn gaps_under_rows(tab: BrowserTab) -> List<F64> {
  rows = tab.bounding_box(css("[aria-label='CPA'] > ul"))
  [tab.bounding_box(css("[aria-label='CPA'] .pace")), tab.bounding_box("Edit CPA")].map(
    box => (box.y - rows.y - rows.height).round()
  )
}

test "nine kept cycles don't push down the pace and buttons of the card beside them" {
  set_time_limit(120s)
  cpa = license_with([year_of(2027, 40, [("Ethics", 4)])])
  agent = license_with(List.filled_by(10, at => year_of(2018 + at, 20)), "Agent")
  tab = open_with([cpa])
  tab.resize(1280, 800)
  alone = gaps_under_rows(tab)
  store_log(tab, saved_log([cpa, agent]))
  cards = tab.bounding_boxes(css(".license"))
  expect cards[0].y == cards[1].y and cards[0].height < cards[1].height
  expect gaps_under_rows(tab) == alone
}
