import test_tabs { BrowserTab, css }
import ../rules/samples { license_with, saved_log, taken, year_of }
import ../visits { csv_of, kept_cycles, open_with, remaining, warnings }

with test_tabs, Clock = visits.noon_on_january_8()

const in_2025 = "Jan 1, 2025 to Dec 31, 2025"
const in_2026 = "Jan 1, 2026 to Dec 31, 2026"

fn open_three_cycles() -> BrowserTab {
  open_with(
    [license_with([year_of(2025, 10), year_of(2026, 20, [("Ethics", 4)]), year_of(2027, 30)])],
    [
      taken("Leases", "2025-12-31", 12),
      taken("Trusts", "2026-01-01", 15),
      taken("Conduct", "2026-12-31", 1, ["Ethics"]),
      taken("Basis", "2027-01-01", 2),
    ],
  )
}

test "one card lists the kept cycles, newest first, and only the current one is planned" {
  tab = open_three_cycles()
  expect remaining(tab) == ["28 h to go"]
  expect kept_cycles(tab) == [
    "{in_2026}: 4 h short, 16 of 20 h counted, 3 h of Ethics missing",
    "{in_2025}: Complete, 12 of 10 h counted",
  ]
  expect warnings(tab)
    == ["CPA ended 4 h short on Dec 31, 2026. Log any courses you left out, or ask its board."]
  expect tab.texts(css("dd"))[2..] == ["28 h", "fills 28 h of need", "30 h", "worth 30 h of credit"]
}

test "each cycle has its own report, printout and CSV" {
  tab = open_three_cycles()
  expect csv_of(tab, "CPA") == ["2027-01-01,Basis,,In person,Any subject,2.00,2.00"]
  expect csv_of(tab, "CPA, {in_2025}") == ["2025-12-31,Leases,,In person,Any subject,12.00,12.00"]
  expect tab.downloads().map(it => it.name) == ["CPA.csv", "CPA 2025-01-01 to 2025-12-31.csv"]
  tab.click("Where the hours went for CPA, {in_2026}")
  tab.set_printing(each(false, true))
  expect tab.texts(css("dialog hgroup > *")) == ["CPA", "16 h counted from {in_2026}"]
  expect tab.texts(css("dialog tbody tr"))
    == ["Trusts Jan 1, 2026 In person Any subject 15", "Conduct Dec 31, 2026 In person Ethics 1"]
}

test "a kept cycle's report stays on that cycle when another tab removes an earlier one" {
  tab = open_three_cycles()
  tab.click("Where the hours went for CPA, {in_2026}")
  tab.store(:unsent, "logbook", saved_log([license_with([year_of(2026, 20), year_of(2027, 30)])]))
  expect tab.texts(css("dialog hgroup p")) == ["0 h counted from {in_2026}"]
}
