import ./samples { license_with, taken, year_of }

test "a course counts in the cycle that its date falls in, unless the license refuses it" {
  license = license_with([year_of(2024, 10), year_of(2026, 20), year_of(2027, 30)])
  refused = Course { ..taken("Refused", "2026-06-01", 32), refused_by: ["cpa"] }
  log = [
    taken("A", "2027-01-01", 1),
    taken("B", "2026-12-31", 2),
    taken("C", "2026-01-01", 4),
    taken("D", "2025-12-31", 8),
    taken("E", "2024-12-31", 16),
    refused,
  ]
  history = History(license, log)
  expect history.cycles.map(it => (it.counted, it.shortfall))
    == [(1600, 0), (600, 1400), (100, 2900)]
  expect history.earned() == 2300 and history.current().license == license
}
