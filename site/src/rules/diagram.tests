import ./samples { Halves, SmallCourse, SmallCycle, year_of }

test "the diagram draws each hour once, and lacks just the shortfall" (
  rules: SmallCycle,
  log: [SmallCourse; 5],
  spare: Halves,
) {
  courses = log.map(small => small.course())
  carried = min(spare, rules.electives) * 50
  standing = Standing(rules.cycle(), courses, previous: year_of(2026, 1), carried: carried)
  diagram = Diagram(standing)
  expect diagram.sinks.sum(sink => sink.missing) == standing.shortfall
  expect diagram.sinks.sum(sink => sink.hours)
    == carried + courses.sum(course => course.hours.units)
  for source in diagram.sources {
    expect source.ribbons.sum(it => it.share.hours) == source.hours
  }

  // The ribbons that reach a bar lie side by side, and fill it.
  ribbons = diagram.sources.flat_map(source => source.ribbons)
  for sink in diagram.sinks {
    var end = sink.top
    for ribbon in ribbons.filter(it => it.share.use == sink.use) {
      expect ribbon.right == end
      end += ribbon.thickness
    }

    expect (end - sink.top - sink.filled).abs() < 0.000001
  }
}
