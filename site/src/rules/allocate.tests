import ./samples { SmallCourse, SmallCycle, course_of, cycle_for }

fn placed(tally: Tally) -> List<List<Int>> { tally.credits.map(credit => credit.placed) }

test "a course is split between its subjects, and the rest is elective" {
  tally = allocate(cycle_for(40, [("Ethics", 2), ("Tax", 3)]), [course_of(8, ["Tax", "Ethics"])])
  expect placed(tally) == [[200, 300]] and tally.credits[0].elective == 300
}

test "a flexible course moves over for one that fits only one subject" {
  cycle = cycle_for(8, [("Ethics", 4), ("Tax", 4)])
  flexible = course_of(4, ["Ethics", "Tax"])
  expect placed(allocate(cycle, [flexible])) == [[400, 0]]
  expect placed(allocate(cycle, [flexible, course_of(3, ["Ethics"])])) == [[100, 300], [300, 0]]
}

test "hours are passed along a chain of subjects" {
  cycle = cycle_for(6, [("Ethics", 2), ("Tax", 2), ("Audit", 2)])
  courses = [
    course_of(2, ["Tax", "Audit"]),
    course_of(2, ["Ethics", "Tax"]),
    course_of(2, ["Ethics"]),
  ]
  expect placed(allocate(cycle, courses)) == [[0, 0, 200], [0, 200, 0], [200, 0, 0]]
}

test "the room under a cap goes to the subject that nothing else covers" {
  cycle = cycle_for(8, [("Tax", 4), ("Ethics", 4)], [(:self_study, 4)])
  courses = [
    course_of(4, ["Tax"], :self_study),
    course_of(4, ["Ethics"], :self_study),
    course_of(4, ["Tax"], :teaching),
  ]
  expect placed(allocate(cycle, courses)) == [[0, 0], [0, 400], [400, 0]]
}

test "a cap of zero shuts a format out" {
  cycle = cycle_for(8, [("Tax", 4)], [(:self_study, 0)])
  expect allocate(cycle, [course_of(4, ["Tax"], :self_study)]).credits[0].counted() == 0
}

// Tries every group of minimums, and returns the most that one asks for beyond what could serve it.
pub fn worst_gap(cycle: Cycle, courses: [Course]) -> Int {
  var worst = 0
  for bits in 0..(1 << cycle.minimums.size) {
    var subjects = List<Text>(), gap = 0
    for at, minimum in cycle.minimums {
      if (bits >> at) & 1 == 0 { continue }
      subjects.push(minimum.subject)
      gap += minimum.hours.units
    }

    useful = courses.filter(course => course.subjects.any(subject => subjects.has(subject)))
    for format in course.Format.all {
      supply = useful.filter(course => course.format == format).sum(course => course.hours.units)
      gap -= min(supply, cycle.caps.get(format)?.units else supply)
    }

    worst = max(worst, gap)
  }

  worst
}

test "the search ends, and leaves only the gaps that nothing could fill" (
  rules: SmallCycle,
  log: [SmallCourse; 6],
) {
  (cycle, courses) = (rules.cycle(), log.map(small => small.course()))
  tally = allocate(cycle, courses)
  missing = List.filled_by(cycle.minimums.size, at => tally.missing(at))
  expect missing.sum() == worst_gap(cycle, courses)
}

test "among the courses of one day, a new one leaves no minimum emptier than it was" (
  rules: SmallCycle,
  log: [SmallCourse; 6],
) {
  (cycle, courses) = (rules.cycle(), log.map(small => small.course()))
  for count in 1..courses.size {
    (before, after) = (allocate(cycle, courses[..count]), allocate(cycle, courses[..count + 1]))
    for at in 0..cycle.minimums.size { expect after.missing(at) <= before.missing(at) }
  }
}
