part of optimality

// The hours that a credit has under the group's minimums.
spec fn given(credit: Credit, group: [Int]) -> Int {
  range_list(0, credit.placed.size).sum(at => if group.has(at) { credit.placed[at] } else { 0 })
}

spec fn given_as(credits: [Credit], group: [Int], format: Format) -> Int {
  credits.sum(credit => if credit.course.format == format { given(credit, group) } else { 0 })
}

spec fn serves(cycle: Cycle, course: Course, group: [Int]) -> Bool {
  any minimum in group { fits(cycle, course, minimum) }
}

spec fn supply(cycle: Cycle, course: Course, group: [Int], format: Format) -> Int {
  if course.format == format and serves(cycle, course, group) { course.hours.units } else { 0 }
}

spec fn supplied(cycle: Cycle, courses: [Course], group: [Int], format: Format) -> Int {
  courses.sum(course => supply(cycle, course, group, format))
}

spec fn can_give(cycle: Cycle, courses: [Course], group: [Int], format: Format) -> Int {
  all = supplied(cycle, courses, group, format)
  if cycle.caps.get(format) is some(cap) { min(all, cap.units) } else { all }
}

spec fn demand(cycle: Cycle, group: [Int]) -> Int {
  range_list(0, cycle.minimums.size)
    .sum(at => if group.has(at) { cycle.minimums[at].hours.units } else { 0 })
}

proof fn stuck_beats(cycle: Cycle, credits: [Credit], group: [Int], rival: [Credit]) {
  require is_allowed(cycle, credits), is_stuck(cycle, credits, group)
  require is_rival(cycle, rival, courses_of(credits))
  claim unmet(cycle, credits) <= unmet(cycle, rival)

  prove every format: Format {
    given_as(rival, group, format) <= given_as(credits, group, format)
  } by {
    gives_at_most_supply(cycle, rival, group, format)
    stuck_gives_supply(cycle, credits, group, format)
    fewer_courses(rival, credits, course => supply(cycle, course, group, format))
  }

  sum_by_format(rival, credit => given(credit, group), format => given_as(rival, group, format))
  sum_by_format(credits, credit => given(credit, group), format => given_as(credits, group, format))
  unmet_by_group(cycle, rival, group)
  unmet_by_group(cycle, credits, group)
}

proof fn unmet_by_group(cycle: Cycle, credits: [Credit], group: [Int]) {
  require is_allowed(cycle, credits)

  spec left = demand(cycle, group) - credits.sum(credit => given(credit, group))
  claim unmet(cycle, credits) >= left
  claim if has_all_short(cycle, credits, group) { unmet(cycle, credits) == left }

  minimums = range_list(0, cycle.minimums.size)
  sum_by_rows_or_columns(
    credits,
    minimums,
    (credit, at) => if group.has(at) { credit.placed.get(at) else 0 } else { 0 },
    credit => given(credit, group),
    at => if group.has(at) { placed_in(credits, at) } else { 0 },
  )
}

// The credit has no hours under a minimum that's outside the group.
spec fn is_devoted(credit: Credit, group: [Int]) -> Bool {
  every at, hours in credit.placed { hours == 0 or group.has(at) }
}

proof fn gives_at_most_supply(cycle: Cycle, credits: [Credit], group: [Int], format: Format) {
  require is_allowed(cycle, credits)
  claim given_as(credits, group, format) <= counted_as(credits, format)
  claim given_as(credits, group, format)
    <= credits.sum(credit => supply(cycle, credit.course, group, format))

  prove every credit in credits {
    given(credit, group) <= counted(credit)
      and (serves(cycle, credit.course, group) or given(credit, group) == 0)
  }
}

proof fn gives_at_most(
  cycle: Cycle,
  credits: [Credit],
  courses: [Course],
  group: [Int],
  format: Format,
  at: Int,
  extra: Int,
) {
  require is_allowed(cycle, credits), are_alike(courses_of(credits), courses)
  require 0 <= at < courses.size, extra >= 0
  require every it, credit in credits {
    counted(credit) <= courses[it].hours.units + if it == at { extra } else { 0 }
  }

  spec more = if courses[at].format == format { extra } else { 0 }
  claim given_as(credits, group, format) <= can_give(cycle, courses, group, format) + more

  gives_at_most_supply(cycle, credits, group, format)
  prove every it, credit in credits {
    given(credit, group) <= counted(credit)
      and (serves(cycle, courses[it], group) or given(credit, group) == 0)
  } by {
    prove credit.course.subjects == courses[it].subjects
  }
}

proof fn stuck_gives_supply(cycle: Cycle, credits: [Credit], group: [Int], format: Format) {
  require is_allowed(cycle, credits), is_stuck(cycle, credits, group)
  claim given_as(credits, group, format)
      >= credits.sum(credit => supply(cycle, credit.course, group, format))
    or (is_at_cap(cycle, credits, format)
      and given_as(credits, group, format) == counted_as(credits, format))

  if group.first_where(it => not is_used_up(cycle, credits, format, it)) is some(minimum) {
    // Only the cap holds a course back, and it would have traded with any hours outside the group.
    prove is_dead_end(cycle, credits, group, minimum)
    prove every credit in credits {
      if credit.course.format == format { given(credit, group) == counted(credit) }
    } by {
      prove is_devoted(credit, group)
    }
  } else {
    // Each course that serves the group is all counted, and would have moved its other hours there.
    prove every credit in credits {
      if credit.course.format == format {
        given(credit, group) >= supply(cycle, credit.course, group, format)
      }
    } by {
      prove if serves(cycle, credit.course, group) {
        is_devoted(credit, group) and is_all_counted(credit)
      }
    }
  }
}

pub spec fn hours_as(course: Course, format: Format) -> Int {
  if course.format == format { course.hours.units } else { 0 }
}

proof fn spent_beats(cycle: Cycle, credits: [Credit], rival: [Credit]) {
  require every credit in credits { is_spent(cycle, credits, credit) }
  require is_rival(cycle, rival, courses_of(credits))
  claim rival.sum(counted) <= credits.sum(counted)

  prove every format: Format { counted_as(rival, format) <= counted_as(credits, format) } by {
    if not is_at_cap(cycle, credits, format) {
      fewer_courses(rival, credits, course => hours_as(course, format))
    }
  }

  sum_by_format(rival, counted, format => counted_as(rival, format))
  sum_by_format(credits, counted, format => counted_as(credits, format))
}

proof fn fewer_courses(fewer: [Credit], all: [Credit], worth: fn(Course) -> Int) {
  require fewer.size <= all.size, courses_of(fewer) == courses_of(all)[..fewer.size]
  require every credit in all { worth(credit.course) >= 0 }
  claim fewer.sum(credit => worth(credit.course)) <= all.sum(credit => worth(credit.course))
}

proof fn sum_by_format(credits: [Credit], worth: fn(Credit) -> Int, subtotal: fn(Format) -> Int) {
  require every format: Format {
    subtotal(format)
      == credits.sum(credit => if credit.course.format == format { worth(credit) } else { 0 })
  }

  claim credits.sum(worth)
    == subtotal(:live) + subtotal(:webinar) + subtotal(:self_study) + subtotal(:teaching)
}
