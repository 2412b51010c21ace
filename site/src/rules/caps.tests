import ./allocate { allocate, worst_gap }
import ./hours { Hours, in_hours }
import ./report
import ./samples { Topic, course_of, day, cycle_for }
import ./standing { Standing }

fn dated(
  month: Int,
  hours: Hours,
  subjects: List<Text> = [],
  format: Format = :self_study,
) -> Course {
  Course { ..course_of(hours, subjects, format), taken_on: day("2027-{month.zero_pad(2)}-01") }
}

fn counts_of(cycle: Cycle, courses: [Course]) -> List<Int> {
  allocate(cycle, courses).credits.map(credit => credit.counted())
}

const needs_ethics = cycle_for(40, [("Ethics", 4)], [(:self_study, 10), (:webinar, 5)])

test "a cap is filled by date, and within a day as the courses were logged" {
  expect counts_of(needs_ethics, [dated(9, 1), dated(6, 8), dated(3, 6)]) == [0, 400, 600]
  expect counts_of(needs_ethics, [dated(5, 7), dated(5, 6), dated(5, 8)]) == [700, 300, 0]
}

test "a later course keeps just the hours that a minimum can't get elsewhere" {
  log = [dated(8, 6, ["Ethics"]), dated(1, 8), dated(3, 3)]
  expect counts_of(needs_ethics, log) == [400, 600, 0]
  expect counts_of(needs_ethics, log + [dated(12, 3, ["Ethics"], :live)]) == [100, 800, 100, 300]
  expect counts_of(needs_ethics, log + [dated(12, 4, ["Ethics"], :live)]) == [0, 800, 200, 400]
}

test "hours change subjects, if that lets a cap be filled by date" {
  cycle = cycle_for(40, [("Tax", 4), ("Ethics", 4)], [(:self_study, 8)])
  log = [dated(8, 4, ["Ethics"]), dated(1, 8, ["Tax"]), dated(9, 4, ["Tax", "Ethics"], :live)]
  expect counts_of(cycle, log) == [0, 800, 400]
}

test "of two courses that a minimum could use, the earlier counts, whatever their formats" {
  early = [dated(1, 10), dated(2, 5, [], :webinar)]
  expect counts_of(
    needs_ethics,
    early + [dated(9, 4, ["Ethics"]), dated(8, 4, ["Ethics"], :webinar)],
  ) == [1000, 100, 0, 400]
}

// These are small enough to try every way of counting them, and most are over a cap.
type Few = Int where 0 <= it <= 3
type Way = live | webinar | self_study
data TinyCourse { month: Few, length: Few, topics: [Topic; 2], way: Way }
data TinyCycle { minimums: [Few; 3], webinars: Few, self_study: Few }

fn quarters(count: Int) -> Hours { Figure.units(count * 25) }

fn TinyCourse.course(self) -> Course {
  format = Format.from_name(@way.name) else panic("it's a format")
  dated(@month + 1, quarters(@length), @topics.map(topic => topic.name), format)
}

fn TinyCycle.cycle(self) -> Cycle {
  minimums = List.filled_by(3, at => (Topic.all[at].name, quarters(@minimums[at])))
  cycle_for(3, minimums, [(:webinar, quarters(@webinars)), (:self_study, quarters(@self_study))])
}

fn shortened(courses: [Course], counts: [Int]) -> List<Course> {
  List.filled_by(courses.size, at => Course { ..courses[at], hours: Figure.units(counts[at]) })
}

fn oldest_first(courses: [Course]) -> List<Int> {
  List.filled_by(courses.size, at => at).sorted_by(at => courses[at].taken_on)
}

// What an auditor counts, who reads by date and stops at each cap.
fn audited(cycle: Cycle, courses: [Course]) -> List<Int> {
  var counts = courses.map(course => course.hours.units)
  for format, cap in cycle.caps {
    var room = cap.units
    for at in oldest_first(courses) {
      if courses[at].format != format { continue }
      counts[at] = min(counts[at], room)
      room -= counts[at]
    }
  }

  counts
}

// Every way to count quarters of an hour that fills the caps.
fn fillings(cycle: Cycle, courses: [Course]) -> List<List<Int>> {
  var all: List<List<Int>> = [[]]
  for course in courses {
    most = course.hours.units / 25
    least = if cycle.caps.has(course.format) { 0 } else { most }
    all = all.flat_map(it => List.filled_by(most - least + 1, more => it + [(least + more) * 25]))
  }

  usual = audited(cycle, courses)
  all.filter(counts => Format.all.all(format => {
    List
        .filled_by(courses.size, at => at)
        .sum(at => if courses[at].format == format { counts[at] - usual[at] } else { 0 })
      == 0
  }))
}

test "it counts what an auditor would, or else the earliest hours that fill as much need" (
  rules: TinyCycle,
  log: [TinyCourse; 6],
) {
  (cycle, courses) = (rules.cycle(), log.map(tiny => tiny.course()))
  least = worst_gap(cycle, courses)
  usual = audited(cycle, courses)
  if worst_gap(cycle, shortened(courses, usual)) == least {
    expect counts_of(cycle, courses) == usual
  } else {
    newest_first = oldest_first(courses).reversed()
    expect counts_of(cycle, courses)
      == fillings(cycle, courses)
        .filter(counts => worst_gap(cycle, shortened(courses, counts)) == least)
        .min_by(counts => newest_first.map(at => counts[at]))
  }
}

test "courses of different days count the same in any order" (
  rules: TinyCycle,
  log: [TinyCourse; 6],
) {
  courses = List.filled_by(6, at => Course {
    ..log[at].course(),
    taken_on: day("2027-0{log[at].month + 1}-0{6 - at}"),
  })

  order = oldest_first(courses)
  as_logged = counts_of(rules.cycle(), courses)
  expect counts_of(rules.cycle(), order.map(at => courses[at])) == order.map(at => as_logged[at])
}

test "with nothing over a cap, hours get their subjects as they were logged" {
  cycle = cycle_for(40, [("Ethics", 4)], [(:self_study, each(8, 10))])
  tally = allocate(cycle, [dated(8, 4, ["Ethics"]), dated(1, 4, ["Ethics"])])
  expect tally.credits.map(credit => (credit.placed[0], credit.elective)) == [(400, 0), (0, 400)]
}

test "a new course leaves no minimum emptier, unless it moves other hours over a cap" (
  rules: TinyCycle,
  log: [TinyCourse; 6],
) {
  (cycle, courses) = (rules.cycle(), log.map(tiny => tiny.course()))
  for count in 1..courses.size {
    (before, after) = (allocate(cycle, courses[..count]), allocate(cycle, courses[..count + 1]))
    expect after.unmet() <= before.unmet()
    if before.credits.map(it => it.counted()) == after.credits[..count].map(it => it.counted()) {
      for at in 0..cycle.minimums.size { expect after.missing(at) <= before.missing(at) }
    }
  }
}

test "a CSV says just where it counts more than an auditor would, and how much" (
  rules: TinyCycle,
  log: [TinyCourse; 6],
) {
  cycle = rules.cycle()
  courses = List.filled_by(6, at => Course { ..log[at].course(), id: "{at}", title: "Lesson {at}" })
  (counts, usual) = (counts_of(cycle, courses), audited(cycle, courses))
  lines = report.to_csv(Standing(cycle, courses)).lines()
  for at, course in courses {
    ahead = counts[at] - usual[at]
    note = "{in_hours(ahead)} count ahead of earlier courses under this cap, to fill a minimum."
    for row, line in lines.filter(it => it.contains(course.title)) {
      expect line.ends_with(if row == 0 and ahead > 0 { ",\"{note}\"" } else { "," })
    }
  }

  expect lines.any(line => line.contains("count ahead")) == (counts != usual)
}
