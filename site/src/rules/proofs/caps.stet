// Why cutting the latest course first leaves the earliest hours that will do. None of this runs.
//
// Each cut leaves a course the least that it could have in any count that's as good, given what the
// later ones were left. That's what the earlier ones can't put under the cap, or else what it takes
// to close the gap that cutting it opened in the minimums.
part of caps

spec fn taken(courses: [Course], format: Format) -> Int {
  courses.sum(course => hours_as(course, format))
}

spec fn countable(cycle: Cycle, courses: [Course], format: Format) -> Int {
  if cycle.caps.get(format) is some(cap) {
    min(taken(courses, format), cap.units)
  } else {
    taken(courses, format)
  }
}

pub spec fn fills_each_cap(cycle: Cycle, credits: [Credit], courses: [Course]) -> Bool {
  every format: Format {
    counted_as(credits, format) == countable(cycle, courses, format)
  }
}

// The cut courses are no longer than the whole ones, and still fill each cap that those do.
spec fn is_cut_from(cycle: Cycle, cut: [Course], whole: [Course]) -> Bool {
  are_alike(cut, whole)
    and (every at, course in cut { course.hours <= whole[at].hours })
    and every format: Format {
      countable(cycle, cut, format) == countable(cycle, whole, format)
    }
}

spec fn is_as_good(cycle: Cycle, peer: [Credit], courses: [Course], most_unmet: Int) -> Bool {
  is_allowed(cycle, peer)
    and are_alike(courses_of(peer), courses)
    and fills_each_cap(cycle, peer, courses)
    and unmet(cycle, peer) <= most_unmet
}

// A course has to have so many hours, if no other is to have more than it does.
spec fn is_least(cycle: Cycle, courses: [Course], at: Int, hours: Int, most_unmet: Int) -> Bool {
  opaque
  every peer: List<Credit> {
    if is_as_good(cycle, peer, courses, most_unmet) and has_no_more(peer, courses, at) {
      counted(peer[at]) >= hours
    }
  }
}

spec fn has_no_more(peer: [Credit], courses: [Course], except: Int) -> Bool {
  every at, course in courses { at == except or counted(peer[at]) <= course.hours.units }
}

spec fn has_no_more_after(peer: [Credit], whole: [Course], cut: [Course], at: Int) -> Bool {
  every later, course in cut {
    not comes_before(whole, at, later) or counted(peer[later]) <= course.hours.units
  }
}

// A course has to have its cut hours, if no later one is to have more than its own.
spec fn is_needed(cycle: Cycle, whole: [Course], cut: [Course], at: Int, most_unmet: Int) -> Bool {
  opaque
  every peer: List<Credit> {
    if is_as_good(cycle, peer, whole, most_unmet)
        and courses_of(peer) == whole
        and has_no_more_after(peer, whole, cut, at) {
      counted(peer[at]) >= cut[at].hours.units
    }
  }
}

pub spec fn is_best_cut(cycle: Cycle, whole: [Course], credits: [Credit]) -> Bool {
  is_cut_from(cycle, courses_of(credits), whole)
    and (every at in 0..whole.size {
      is_needed(cycle, whole, courses_of(credits), at, unmet(cycle, credits))
    })
    and every rival: List<Credit> {
      if is_rival(cycle, rival, whole) { unmet(cycle, credits) <= unmet(cycle, rival) }
    }
}

proof fn cutting_excess_is_least(
  cycle: Cycle,
  courses: [Course],
  at: Int,
  fits: Int,
  most_unmet: Int,
) {
  require 0 <= at < courses.size

  spec format = courses[at].format
  spec over = taken(courses, format) - countable(cycle, courses, format)

  require fits <= max(courses[at].hours.units - over, 0)

  claim is_least(cycle, courses, at, fits, most_unmet)

  prove every peer: List<Credit> {
    if is_as_good(cycle, peer, courses, most_unmet) and has_no_more(peer, courses, at) {
      counted(peer[at]) >= fits
    }
  }
}

proof fn cutting_excess_fills_caps(cycle: Cycle, before: [Course], after: [Course], at: Int) {
  require differ_only_at(after, before, at)

  spec format = before[at].format
  spec over = taken(before, format) - countable(cycle, before, format)

  require before[at].hours.units - over <= after[at].hours.units <= before[at].hours.units

  claim is_cut_from(cycle, after, before)

  prove every it: Format { countable(cycle, after, it) == countable(cycle, before, it) }
}

// `short` has made the best of the courses with one of them cut, and `needed` more hours are
// missing.
proof fn needed_is_least(
  cycle: Cycle,
  before: [Credit],
  short: [Credit],
  at: Int,
  most_unmet: Int,
) {
  require is_allowed(cycle, before), unmet(cycle, before) <= most_unmet
  require differ_only_at(courses_of(short), courses_of(before), at)
  require short[at].course.hours <= before[at].course.hours
  require lacks_only_a_gap(cycle, short), unmet(cycle, short) > most_unmet

  spec fits = short[at].course.hours.units
  spec hours = fits + unmet(cycle, short) - most_unmet
  claim hours <= before[at].course.hours.units
  claim is_least(cycle, courses_of(before), at, hours, most_unmet)

  prove every peer: List<Credit> {
    if is_allowed(cycle, peer)
        and are_alike(courses_of(peer), courses_of(before))
        and unmet(cycle, peer) <= most_unmet
        and has_no_more(peer, courses_of(before), at) {
      counted(peer[at]) >= hours
    }
  } by {
    spec extra = max(counted(peer[at]) - fits, 0)
    prove every group: List<Int> {
      gap(cycle, courses_of(short), group) <= unmet(cycle, peer) + extra
    } by {
      optimality.gap_is_unmet(cycle, peer, courses_of(short), group, at, extra)
    }
  }
}

proof fn needed_is_enough(
  cycle: Cycle,
  before: [Credit],
  short: [Credit],
  after: [Credit],
  at: Int,
  most_unmet: Int,
) {
  require is_allowed(cycle, before), is_allowed(cycle, short), lacks_only_a_gap(cycle, after)
  require differ_only_at(courses_of(after), courses_of(short), at)
  require differ_only_at(courses_of(after), courses_of(before), at)
  require short[at].course.hours <= after[at].course.hours <= before[at].course.hours
  require unmet(cycle, before) <= most_unmet
  require after[at].course.hours.units - short[at].course.hours.units
    == unmet(cycle, short) - most_unmet

  claim unmet(cycle, after) <= most_unmet

  prove every group: List<Int> { gap(cycle, courses_of(after), group) <= most_unmet } by {
    optimality.gap_is_unmet(cycle, before, courses_of(before), group, at, 0)
    optimality.gap_is_unmet(cycle, short, courses_of(short), group, at, 0)
    optimality.gap_closes_evenly(
      cycle,
      courses_of(short),
      courses_of(after),
      courses_of(before),
      group,
      at,
    )
  }
}

// The courses at these positions have been cut, and the others are whole.
spec fn has_cut(
  cycle: Cycle,
  whole: [Course],
  cut: [Course],
  done: [Int],
  most_unmet: Int,
) -> Bool {
  is_cut_from(cycle, cut, whole) and every at, course in cut {
    if done.has(at) {
      is_needed(cycle, whole, cut, at, most_unmet)
    } else {
      course.hours == whole[at].hours
    }
  }
}

proof fn cuts_the_next(
  cycle: Cycle,
  whole: [Course],
  before: [Course],
  after: [Course],
  done: [Int],
  at: Int,
  most_unmet: Int,
) {
  require has_cut(cycle, whole, before, done, most_unmet)
  require differ_only_at(after, before, at), is_cut_from(cycle, after, before)
  require is_least(cycle, before, at, after[at].hours.units, most_unmet)
  require every it in 0..whole.size { done.has(it) == comes_before(whole, at, it) }
  claim has_cut(cycle, whole, after, [at] + done, most_unmet)

  prove is_cut_from(cycle, after, whole)
  prove every peer: List<Credit> {
    if is_as_good(cycle, peer, whole, most_unmet)
        and courses_of(peer) == whole
        and has_no_more_after(peer, whole, after, at) {
      counted(peer[at]) >= after[at].hours.units
    }
  } by {
    prove is_as_good(cycle, peer, before, most_unmet)
    prove has_no_more(peer, before, at)
  }

  prove every it in 0..whole.size {
    if done.has(it) { is_needed(cycle, whole, after, it, most_unmet) }
  } by {
    prove is_needed(cycle, whole, before, it, most_unmet)
    prove every peer: List<Credit> {
      if has_no_more_after(peer, whole, after, it) { has_no_more_after(peer, whole, before, it) }
    }
  }
}

pub proof fn held_back_fills_each_cap(cycle: Cycle, credits: [Credit]) {
  require is_allowed(cycle, credits), only_caps_hold_back(cycle, credits)
  claim fills_each_cap(cycle, credits, courses_of(credits))

  prove every format: Format {
    counted_as(credits, format) == countable(cycle, courses_of(credits), format)
  }
}

proof fn full_caps_hold_back(cycle: Cycle, credits: [Credit]) {
  require is_allowed(cycle, credits), fills_each_cap(cycle, credits, courses_of(credits))
  claim only_caps_hold_back(cycle, credits)
  claim every credit in credits {
    counted(credit) == credit.course.hours.units
      or counted_as(credits, credit.course.format)
        < taken(courses_of(credits), credit.course.format)
  }

  prove every at, credit in credits {
    counted(credit) == credit.course.hours.units
      or counted_as(credits, credit.course.format)
        < taken(courses_of(credits), credit.course.format)
  } by {
    spec format = credit.course.format
    optimality.sum_le_but_one(
      credits,
      courses_of(credits),
      it => if it.course.format == format { counted(it) } else { 0 },
      course => hours_as(course, format),
      at,
      counted(credit) - credit.course.hours.units,
    )
  }
}

pub spec fn is_under_caps(cycle: Cycle, courses: [Course]) -> Bool {
  every format: Format { countable(cycle, courses, format) == taken(courses, format) }
}

pub proof fn nothing_over_is_by_date(cycle: Cycle, credits: [Credit]) {
  require is_allowed(cycle, credits), is_under_caps(cycle, courses_of(credits))
  claim fills_caps_by_date(cycle, credits)

  prove every peer: List<Credit> {
    if is_peer(cycle, peer, credits) {
      every at, credit in credits { counted(peer[at]) >= counted(credit) }
    }
  } by {
    held_back_fills_each_cap(cycle, peer)
    full_caps_hold_back(cycle, peer)
  }
}

// `placed` has made the best of the cut courses, and `credits` is that with each course whole
// again.
pub proof fn cut_is_best(cycle: Cycle, cut: [Credit], placed: [Credit], credits: [Credit]) {
  require is_allowed(cycle, cut), is_allowed(cycle, credits)
  require is_best_cut(cycle, courses_of(credits), cut)
  require is_best(cycle, courses_of(cut), placed), only_caps_hold_back(cycle, placed)
  require placed.size == credits.size,
    every at, credit in credits {
      credit.placed == placed[at].placed and credit.elective == placed[at].elective
    }

  claim optimality.fills_most(cycle, credits), optimality.counts_most(cycle, credits)
  claim only_caps_hold_back(cycle, credits), fills_caps_by_date(cycle, credits)

  spec whole = courses_of(credits)
  prove courses_of(placed) == courses_of(cut)
  prove is_rival(cycle, cut, courses_of(placed))
  optimality.electives_meet_nothing(cycle, credits, placed)
  prove unmet(cycle, credits) <= unmet(cycle, cut)
  held_back_fills_each_cap(cycle, placed)
  prove every format: Format { counted_as(credits, format) == counted_as(placed, format) } by {
    prove every at, credit in credits { credit.course.format == placed[at].course.format }
  }

  full_caps_hold_back(cycle, credits)
  optimality.spent_counts_most(cycle, credits)
  needed_is_by_date(cycle, courses_of(cut), credits, unmet(cycle, cut))
}

proof fn needed_is_by_date(cycle: Cycle, cut: [Course], credits: [Credit], most_unmet: Int) {
  spec whole = courses_of(credits)

  require cut.size == whole.size, unmet(cycle, credits) <= most_unmet
  require is_allowed(cycle, credits), only_caps_hold_back(cycle, credits)
  require every at, credit in credits {
    is_needed(cycle, whole, cut, at, most_unmet) and counted(credit) <= cut[at].hours.units
  }

  claim fills_caps_by_date(cycle, credits)

  prove every peer: List<Credit> {
    if is_peer(cycle, peer, credits) {
      every at, credit in credits {
        counted(peer[at]) >= counted(credit) or any later, other in credits {
          comes_before(whole, at, later) and counted(peer[later]) > counted(other)
        }
      }
    }
  } by {
    held_back_fills_each_cap(cycle, peer)
    prove every at, credit in credits {
      if has_no_more_after(peer, whole, cut, at) { counted(peer[at]) >= counted(credit) }
    }
  }
}
