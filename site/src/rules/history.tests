import ./samples { Halves, carrying, day, halves, license_with, taken, year_of }

test "a course counts in the cycle that its date falls in, unless the license refuses it" {
  license = license_with([year_of(2024, 10), year_of(2026, 20), year_of(2027, 30)])
  refused = Course { ..taken("Refused", "2026-06-01", 32), refused_by: ["cpa"] }
  log = [
    taken("A", "2027-01-01", 1),
    taken("B", "2026-12-31", 2),
    taken("C", "2026-01-01", 4),
    taken("D", "2025-12-31", 8),
    taken("E", "2024-12-31", 16),
    refused,
  ]
  history = History(license, log)
  expect history.cycles.map(it => (it.counted, it.shortfall))
    == [(1600, 0), (600, 1400), (100, 2900)]
  expect history.earned() == 2300 and history.current().cycle == license.current()
  expect history.license == license
}

// A year that needs 1 h of Ethics or none, and may start a day late. She takes two courses in it.
data SmallYear {
  has_minimum: Bool,
  electives: Halves,
  limit: Halves?,
  starts_late: Bool,
  ethics: Halves,
  reading: Halves,
  cap: Halves,
}

// A slow model of carry-over, in half hours and with no search. For each year, it gives the hours
// that are carried in, counted and short.
fn plain_history(years: [SmallYear]) -> List<(Int, Int, Int)> {
  var all = List<(Int, Int, Int)>(), spare = 0
  for year in years {
    minimum = if year.has_minimum { 2 } else { 0 }
    var carried = 0
    while carried < spare and carried < (year.limit else 0) and carried < year.electives {
      if year.starts_late { break }
      carried += 1
    }

    counted = carried + year.ethics + min(year.reading, year.cap)
    short = max(max(minimum + year.electives - counted, minimum - year.ethics), 0)
    spare = if short == 0 { counted - minimum - year.electives } else { 0 }
    all.push((carried * 50, counted * 50, short * 50))
  }

  all
}

test "each cycle's figures are those of a plain model" (years: [SmallYear; 4]) {
  var cycles = List<Cycle>(), log = List<Course>()
  for at, small in years {
    year = 2023 + at
    minimums: List<(Str, hours.Hours)> = if small.has_minimum { [("Ethics", 1)] } else { [] }
    cycles.push(Cycle {
      ..year_of(year, halves(small.electives) + minimums.sum(it => it.1), minimums),
      starts_on: day("{year}-01-0{if small.starts_late { 2 } else { 1 }}"),
      caps: Map.of([course.Format.self_study], format => (format, halves(small.cap))),
      carry_limit: small.limit.map(halves),
    })

    log.push(taken("Conduct", "{year}-12-31", halves(small.ethics), ["Ethics"]))
    reading = taken("Reading", "{year}-01-02", halves(small.reading))
    log.push(Course { ..reading, format: :self_study })
  }

  history = History(license_with(cycles), log.reversed())
  expect history.cycles.map(it => (it.carried, it.counted, it.shortfall)) == plain_history(years)
  expect history.earned() == years.sum(it => (it.ethics + min(it.reading, it.cap)) * 50)
}

test "hours carry over the end of February just if no day is left out" {
  (due_on, carried) = each(("2028-02-29", 500), ("2028-02-28", 0))
  ended = Cycle { ..year_of(2028, 5), due_on: day(due_on) }
  next = Cycle { ..carrying(year_of(2028, 20), 10), starts_on: day("2028-03-01") }
  expect History(license_with([ended, next]), [taken("A", "2028-01-01", 10)]).current().carried
    == carried
}

test "a saved cycle whose minimums are over its total takes nothing in" {
  license = license_with([year_of(2026, 5), carrying(year_of(2027, 3, [("Ethics", 4)]), 10)])
  expect History(license, [taken("A", "2026-01-01", 10)]).current().carried == 0
}
