import time { YearMonth }
import ./course { Course }
import ./hours { Figure }
import ./samples {
  AnyMonth, DaysOn, Halves, SmallCourse, SmallCycle, WinterCycle, course_of, day, halves, cycle_for,
  winter_day,
}

// Plans the first half of 2027, from January 8.
fn plan_for(cycles: [Cycle], busy: [Int] = [], log: [Course] = []) -> Plan {
  calendar = pace.calendar(day("2027-01-08"), day("2027-06-30"), busy, log)
  Plan(calendar, cycles.map(cycle => Standing(cycle, log)))
}

fn planned(plan: Plan) -> List<Int> { plan.months.map(month => month.planned) }

test "the hours are spread evenly over the months that aren't busy" {
  expect planned(plan_for([cycle_for(10.5)], busy: [2, 3, 4])) == [400, 0, 0, 0, 350, 300]
}

test "hours for a near deadline count toward a later one" {
  soon = Cycle { ..cycle_for(8), due_on: day("2027-02-15") }
  expect planned(plan_for([soon, cycle_for(12)])) == [500, 300, 100, 100, 100, 100]
}

test "licenses share hours on the same subject, but not on different ones" {
  ethics = cycle_for(4, [("Ethics", 4)])
  expect plan_for([ethics, cycle_for(5, [("Ethics", 2)])]).total() == 500
  expect plan_for([ethics, cycle_for(5, [("Tax", 3)])]).total() == 700
}

test "taking this month's hours clears this month" {
  expect planned(plan_for([cycle_for(12)], log: [course_of(2)])) == [0, 200, 200, 200, 200, 200]
}

test "nothing is planned before a cycle starts, after it ends, or if every month is busy" {
  later = Cycle { ..cycle_for(4), starts_on: day("2027-04-02") }
  expect planned(plan_for([later])) == [0, 0, 0, 0, 200, 200]
  expect plan_for([Cycle { ..cycle_for(4), due_on: day("2027-01-07") }]).total() == 0
  expect plan_for([Cycle { ..cycle_for(4), due_on: day("2027-01-08") }]).total() == 400
  expect plan_for([cycle_for(4)], busy: [1, 2, 3, 4, 5, 6]).total() == 0
}

test "nothing is planned for a license that's complete, beside one that isn't" {
  (done, log) = (cycle_for(2, [("Ethics", 2)]), [course_of(2, ["Ethics"])])
  expect plan_for([done], log: log).total() == 0
  later = Cycle { ..cycle_for(2), starts_on: day("2027-06-01") }
  expect planned(plan_for([done, later], log: log)) == [0, 0, 0, 0, 0, 200]
}

test "a license's own pace is rounded up" {
  months = plan_for([], busy: [2, 3, 4]).months
  expect pace.pace_alone(months, Standing(cycle_for(10), []))
    == pace.Pace { monthly: 340, months: 3 }
}

type MonthNumber = Int where 1 <= it <= 6

// A cycle within the first half of 2027.
data SpringCycle { rules: SmallCycle, from: MonthNumber, to: MonthNumber }

fn SpringCycle.cycle(self) -> Cycle {
  Cycle {
    ..@rules.cycle(),
    starts_on: day("2027-0{min(@from, @to)}-01"),
    due_on: day("2027-0{max(@from, @to)}-15"),
  }
}

fn courses_to_take(plan: Plan) -> List<Course> {
  var courses = List<Course>()
  for month in plan.months {
    var hours_on = copy month.earmarks
    hours_on["Anything"] = month.planned - hours_on.values().sum()
    for subject, hours in hours_on {
      courses.push(Course { ..course_of(Figure.units(hours), [subject]), taken_on: month.opens_on })
    }
  }

  courses
}

test "following the plan completes every license that has a free month" (
  drawn: [SpringCycle; 3],
  taken: [SmallCourse; 2],
  busy: [MonthNumber; 2],
) {
  (cycles, log) = (drawn.map(spring => spring.cycle()), taken.map(small => small.course()))
  plan = plan_for(cycles, busy, log)
  for cycle in cycles {
    if plan.months.any(month => month.is_free_for(cycle)) {
      expect Standing(cycle, log + courses_to_take(plan)).shortfall == 0
    }
  }
}

// A slow model of the plan for licenses with no minimums, which finds their months day by day.
fn plain_plan(standings: [Standing], today: Date, busy: [Int], logged: Int) -> Map<YearMonth, Int> {
  var hours = Map<YearMonth, Int>()
  for standing in standings {
    due_on = standing.cycle.due_on
    free = today.through(due_on)
      .filter(it => (it == today or it.day == 1) and it >= standing.cycle.starts_on)
      .filter(it => not busy.has(it.month))
      .map(it => it.year_month())
    var left = standing.shortfall - free.sum(month => hours.get(month) else 0)
    while left > 0 {
      piece = min(left, 100)
      emptiest = free.min_by(month => {
        load = (hours.get(month) else 0)
          + piece
          + if month == today.year_month() { logged } else { 0 }
        days = month.first_day().through(month.last_day())

        // Thousandths are fine enough to make no false tie.
        (load * 1000 * days.size / days.count(it => it <= due_on), month)
      }) else break

      hours.get_or_insert(emptiest, 0) += piece
      left -= piece
    }
  }

  hours
}

test "each hour goes to the month that would then be least full for its weight" (
  cycles: [WinterCycle; 3],
  days_on: DaysOn,
  busy: [AnyMonth; 2],
  length: Halves,
) {
  today = winter_day(days_on / 2)
  course = Course { ..course_of(halves(length)), taken_on: today }
  standings = cycles.map(it => Standing(it.cycle(), [course])).sorted_by(it => it.cycle.due_on)
  expected = plain_plan(standings, today, busy, course.hours.units)
  for month in Plan(pace.calendar(today, winter_day(160), busy, [course]), standings).months {
    expect month.planned == (expected.get(month.opens_on.year_month()) else 0)
  }
}
