import ./samples { SmallCourse, SmallCycle, course_of, cycle_for }

test "with no courses, everything is missing" {
  standing = Standing(cycle_for(40, [("Ethics", 4)]), [])
  expect standing.shortfall == 4000 and standing.electives().missing == 3600
}

test "plenty of hours don't make up for a missing subject" {
  standing = Standing(cycle_for(40, [("Ethics", 4), ("Tax", 2)]), [course_of(50, ["Tax"])])
  expect standing.counted == 5000 and standing.shortfall == 400
  expect standing.subjects.map(progress => progress.missing) == [400, 0]
  expect standing.electives().missing == 0
}

test "hours over a cap are reported, and count for a license that has none" {
  log = [course_of(7, [], :self_study), course_of(5.5, [], :self_study), course_of(1)]
  capped = Standing(cycle_for(40, [], [(:self_study, 10)]), log)
  expect capped.shortfall == 2900
  expect capped.caps == [CapUse { format: :self_study, cap: 1000, used: 1000, over: 250 }]
  expect Standing(cycle_for(40), log).shortfall == 2650
}

test "taking just what's listed as missing completes a license" (
  rules: SmallCycle,
  log: [SmallCourse; 4],
) {
  var courses = log.map(small => small.course())
  standing = Standing(rules.cycle(), courses)
  for progress in standing.subjects + [standing.electives()] {
    expect 0 <= progress.missing <= progress.required
    courses.push(course_of(hours.Figure.units(progress.missing), [progress.subject]))
  }

  expect Standing(rules.cycle(), courses).shortfall == 0
}
