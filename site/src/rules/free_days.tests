import ./samples { AnyMonth, DaysOn, WinterCycle, winter_day }

test "the free days are those that a walk through the cycle finds" (
  winter: WinterCycle,
  days_on: DaysOn,
  busy: [AnyMonth; 3],
) {
  (cycle, today) = (winter.cycle(), winter_day(days_on))
  days = cycle.starts_on.through(cycle.due_on).filter(it => it >= today and not busy.has(it.month))
  free = free_days(pace.calendar(today, winter_day(160), busy, []), cycle)
  expect free?.first == days.first() and free?.last == days.last()
  expect (free?.count else 0) == days.size
}
