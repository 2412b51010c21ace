import ./samples { carrying, day, license_for, license_with, year_of }

test "a license that's opened and saved again keeps its minimums, and each kind of cap" {
  caps: List<(Format, Hours)> = [(:webinar, 1.5), (:self_study, 0), (:teaching, 20)]
  license = license_for(40, [("Tax", 6), ("Ethics", 0.25)], caps)
  expect LicenseDraft.for_cycle(license, 0).finish(Logbook(), day("2027-01-08")) == license
}

test "the next cycle has the ended one's terms, and keeps it after the others" {
  cycles = List.filled_by(3, at => carrying(year_of(2025 + at, 20, [("Ethics", 2)]), 1.5))
  draft = LicenseDraft.for_next_cycle(license_with(cycles[..2]))
  expect draft.finish(Logbook(), day("2027-01-08")) == license_with(cycles)
}

test "any cycle that's opened and saved again leaves the license as it was" {
  license = license_with([
    Cycle { ..year_of(2024, 10, [("Tax", 1)]), settled: 2 },
    carrying(year_of(2026, 20), 0),
    carrying(year_of(2027, 30), 12.25),
  ])
  expect LicenseDraft.for_cycle(license, each(0..3)).finish(Logbook(), day("2027-01-01")) == license
}
