import ./samples { course_of, cycle_for }

test "an hour that's under one subject isn't there for another" {
  var tally = Tally(cycle_for(40, [("Ethics", 4), ("Tax", 4)]))
  tally.add(course_of(5, ["Ethics", "Tax"]))
  tally.place(0, 0, 400)
  expect tally.usable(0) == 100 and tally.missing(0) == 0

  tally.withdraw(0, 0, 250)
  expect tally.usable(0) == 350 and tally.missing(0) == 250
}

test "minimums and electives share a cap" {
  var tally = Tally(cycle_for(40, [("Ethics", 4)], [(:self_study, 6)]))
  tally.add(course_of(3, ["Ethics"], :self_study))
  tally.add(course_of(5, [], :self_study))
  tally.place(0, 0, 300)
  tally.count_as_elective(1)
  expect tally.credits[1].elective == 300 and tally.spare(1) == 200
  expect tally.room(:self_study) == 0 and tally.room(:live) is none
}
