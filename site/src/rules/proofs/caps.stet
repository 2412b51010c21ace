// Why cutting the latest course first leaves the earliest hours that will do. None of this runs.
//
// Each cut leaves a course the least that it could have in any count that's as good, given what the
// later ones were left. That's what the earlier ones can't put under the cap, or else what it takes
// to close the gap that cutting it opened in the minimums.
part of caps

spec fn taken(courses: [Course], format: Format) -> Int {
  courses.sum(course => hours_as(course, format))
}

spec fn countable(license: License, courses: [Course], format: Format) -> Int {
  if license.caps.get(format) is some(cap) {
    min(taken(courses, format), cap.units)
  } else {
    taken(courses, format)
  }
}

pub spec fn fills_each_cap(license: License, credits: [Credit], courses: [Course]) -> Bool {
  every format: Format {
    counted_as(credits, format) == countable(license, courses, format)
  }
}

// The cut courses are no longer than the whole ones, and still fill each cap that those do.
spec fn is_cut_from(license: License, cut: [Course], whole: [Course]) -> Bool {
  are_alike(cut, whole)
    and (every at, course in cut { course.hours <= whole[at].hours })
    and every format: Format {
      countable(license, cut, format) == countable(license, whole, format)
    }
}

spec fn is_as_good(license: License, peer: [Credit], courses: [Course], most_unmet: Int) -> Bool {
  is_allowed(license, peer)
    and are_alike(courses_of(peer), courses)
    and fills_each_cap(license, peer, courses)
    and unmet(license, peer) <= most_unmet
}

// A course has to have so many hours, if no other is to have more than it does.
spec fn is_least(
  license: License,
  courses: [Course],
  at: Int,
  hours: Int,
  most_unmet: Int,
) -> Bool {
  opaque
  every peer: List<Credit> {
    if is_as_good(license, peer, courses, most_unmet) and has_no_more(peer, courses, at) {
      counted(peer[at]) >= hours
    }
  }
}

spec fn has_no_more(peer: [Credit], courses: [Course], except: Int) -> Bool {
  every at, course in courses { at == except or counted(peer[at]) <= course.hours.units }
}

spec fn has_no_more_after(peer: [Credit], whole: [Course], cut: [Course], at: Int) -> Bool {
  every later, course in cut {
    not comes_before(whole, at, later) or counted(peer[later]) <= course.hours.units
  }
}

// A course has to have its cut hours, if no later one is to have more than its own.
spec fn is_needed(
  license: License,
  whole: [Course],
  cut: [Course],
  at: Int,
  most_unmet: Int,
) -> Bool {
  opaque
  every peer: List<Credit> {
    if is_as_good(license, peer, whole, most_unmet)
        and courses_of(peer) == whole
        and has_no_more_after(peer, whole, cut, at) {
      counted(peer[at]) >= cut[at].hours.units
    }
  }
}

pub spec fn is_best_cut(license: License, whole: [Course], credits: [Credit]) -> Bool {
  is_cut_from(license, courses_of(credits), whole)
    and (every at in 0..whole.size {
      is_needed(license, whole, courses_of(credits), at, unmet(license, credits))
    })
    and every rival: List<Credit> {
      if is_rival(license, rival, whole) { unmet(license, credits) <= unmet(license, rival) }
    }
}

proof fn cutting_excess_is_least(
  license: License,
  courses: [Course],
  at: Int,
  fits: Int,
  most_unmet: Int,
) {
  require 0 <= at < courses.size

  spec format = courses[at].format
  spec over = taken(courses, format) - countable(license, courses, format)

  require fits <= max(courses[at].hours.units - over, 0)

  claim is_least(license, courses, at, fits, most_unmet)

  prove every peer: List<Credit> {
    if is_as_good(license, peer, courses, most_unmet) and has_no_more(peer, courses, at) {
      counted(peer[at]) >= fits
    }
  }
}

proof fn cutting_excess_fills_caps(license: License, before: [Course], after: [Course], at: Int) {
  require differ_only_at(after, before, at)

  spec format = before[at].format
  spec over = taken(before, format) - countable(license, before, format)

  require before[at].hours.units - over <= after[at].hours.units <= before[at].hours.units

  claim is_cut_from(license, after, before)

  prove every it: Format {
    countable(license, after, it) == countable(license, before, it)
  }
}

// `short` has made the best of the courses with one of them cut, and `needed` more hours are
// missing.
proof fn needed_is_least(
  license: License,
  before: [Credit],
  short: [Credit],
  at: Int,
  most_unmet: Int,
) {
  require is_allowed(license, before), unmet(license, before) <= most_unmet
  require differ_only_at(courses_of(short), courses_of(before), at)
  require short[at].course.hours <= before[at].course.hours
  require lacks_only_a_gap(license, short), unmet(license, short) > most_unmet

  spec fits = short[at].course.hours.units
  spec hours = fits + unmet(license, short) - most_unmet
  claim hours <= before[at].course.hours.units
  claim is_least(license, courses_of(before), at, hours, most_unmet)

  prove every peer: List<Credit> {
    if is_allowed(license, peer)
        and are_alike(courses_of(peer), courses_of(before))
        and unmet(license, peer) <= most_unmet
        and has_no_more(peer, courses_of(before), at) {
      counted(peer[at]) >= hours
    }
  } by {
    spec extra = max(counted(peer[at]) - fits, 0)
    prove every group: List<Int> {
      gap(license, courses_of(short), group) <= unmet(license, peer) + extra
    } by {
      optimality.gap_is_unmet(license, peer, courses_of(short), group, at, extra)
    }
  }
}

proof fn needed_is_enough(
  license: License,
  before: [Credit],
  short: [Credit],
  after: [Credit],
  at: Int,
  most_unmet: Int,
) {
  require is_allowed(license, before), is_allowed(license, short), lacks_only_a_gap(license, after)
  require differ_only_at(courses_of(after), courses_of(short), at)
  require differ_only_at(courses_of(after), courses_of(before), at)
  require short[at].course.hours <= after[at].course.hours <= before[at].course.hours
  require unmet(license, before) <= most_unmet
  require after[at].course.hours.units - short[at].course.hours.units
    == unmet(license, short) - most_unmet

  claim unmet(license, after) <= most_unmet

  prove every group: List<Int> { gap(license, courses_of(after), group) <= most_unmet } by {
    optimality.gap_is_unmet(license, before, courses_of(before), group, at, 0)
    optimality.gap_is_unmet(license, short, courses_of(short), group, at, 0)
    optimality.gap_closes_evenly(
      license,
      courses_of(short),
      courses_of(after),
      courses_of(before),
      group,
      at,
    )
  }
}

// The courses at these positions have been cut, and the others are whole.
spec fn has_cut(
  license: License,
  whole: [Course],
  cut: [Course],
  done: [Int],
  most_unmet: Int,
) -> Bool {
  is_cut_from(license, cut, whole) and every at, course in cut {
    if done.has(at) {
      is_needed(license, whole, cut, at, most_unmet)
    } else {
      course.hours == whole[at].hours
    }
  }
}

proof fn cuts_the_next(
  license: License,
  whole: [Course],
  before: [Course],
  after: [Course],
  done: [Int],
  at: Int,
  most_unmet: Int,
) {
  require has_cut(license, whole, before, done, most_unmet)
  require differ_only_at(after, before, at), is_cut_from(license, after, before)
  require is_least(license, before, at, after[at].hours.units, most_unmet)
  require every it in 0..whole.size { done.has(it) == comes_before(whole, at, it) }
  claim has_cut(license, whole, after, [at] + done, most_unmet)

  prove is_cut_from(license, after, whole)
  prove every peer: List<Credit> {
    if is_as_good(license, peer, whole, most_unmet)
        and courses_of(peer) == whole
        and has_no_more_after(peer, whole, after, at) {
      counted(peer[at]) >= after[at].hours.units
    }
  } by {
    prove is_as_good(license, peer, before, most_unmet)
    prove has_no_more(peer, before, at)
  }

  prove every it in 0..whole.size {
    if done.has(it) { is_needed(license, whole, after, it, most_unmet) }
  } by {
    prove is_needed(license, whole, before, it, most_unmet)
    prove every peer: List<Credit> {
      if has_no_more_after(peer, whole, after, it) { has_no_more_after(peer, whole, before, it) }
    }
  }
}

pub proof fn held_back_fills_each_cap(license: License, credits: [Credit]) {
  require is_allowed(license, credits), only_caps_hold_back(license, credits)
  claim fills_each_cap(license, credits, courses_of(credits))

  prove every format: Format {
    counted_as(credits, format) == countable(license, courses_of(credits), format)
  }
}

proof fn full_caps_hold_back(license: License, credits: [Credit]) {
  require is_allowed(license, credits), fills_each_cap(license, credits, courses_of(credits))
  claim only_caps_hold_back(license, credits)
  claim every credit in credits {
    counted(credit) == credit.course.hours.units
      or counted_as(credits, credit.course.format)
        < taken(courses_of(credits), credit.course.format)
  }

  prove every at, credit in credits {
    counted(credit) == credit.course.hours.units
      or counted_as(credits, credit.course.format)
        < taken(courses_of(credits), credit.course.format)
  } by {
    spec format = credit.course.format
    optimality.sum_le_but_one(
      credits,
      courses_of(credits),
      it => if it.course.format == format { counted(it) } else { 0 },
      course => hours_as(course, format),
      at,
      counted(credit) - credit.course.hours.units,
    )
  }
}

pub spec fn is_under_caps(license: License, courses: [Course]) -> Bool {
  every format: Format {
    countable(license, courses, format) == taken(courses, format)
  }
}

pub proof fn nothing_over_is_by_date(license: License, credits: [Credit]) {
  require is_allowed(license, credits), is_under_caps(license, courses_of(credits))
  claim fills_caps_by_date(license, credits)

  prove every peer: List<Credit> {
    if is_peer(license, peer, credits) {
      every at, credit in credits { counted(peer[at]) >= counted(credit) }
    }
  } by {
    held_back_fills_each_cap(license, peer)
    full_caps_hold_back(license, peer)
  }
}

// `placed` has made the best of the cut courses, and `credits` is that with each course whole
// again.
pub proof fn cut_is_best(license: License, cut: [Credit], placed: [Credit], credits: [Credit]) {
  require is_allowed(license, cut), is_allowed(license, credits)
  require is_best_cut(license, courses_of(credits), cut)
  require is_best(license, courses_of(cut), placed), only_caps_hold_back(license, placed)
  require placed.size == credits.size,
    every at, credit in credits {
      credit.placed == placed[at].placed and credit.elective == placed[at].elective
    }

  claim optimality.fills_most(license, credits), optimality.counts_most(license, credits)
  claim only_caps_hold_back(license, credits), fills_caps_by_date(license, credits)

  spec whole = courses_of(credits)
  prove courses_of(placed) == courses_of(cut)
  prove is_rival(license, cut, courses_of(placed))
  optimality.electives_meet_nothing(license, credits, placed)
  prove unmet(license, credits) <= unmet(license, cut)
  held_back_fills_each_cap(license, placed)
  prove every format: Format { counted_as(credits, format) == counted_as(placed, format) } by {
    prove every at, credit in credits { credit.course.format == placed[at].course.format }
  }

  full_caps_hold_back(license, credits)
  optimality.spent_counts_most(license, credits)
  needed_is_by_date(license, courses_of(cut), credits, unmet(license, cut))
}

proof fn needed_is_by_date(license: License, cut: [Course], credits: [Credit], most_unmet: Int) {
  spec whole = courses_of(credits)

  require cut.size == whole.size, unmet(license, credits) <= most_unmet
  require is_allowed(license, credits), only_caps_hold_back(license, credits)
  require every at, credit in credits {
    is_needed(license, whole, cut, at, most_unmet) and counted(credit) <= cut[at].hours.units
  }

  claim fills_caps_by_date(license, credits)

  prove every peer: List<Credit> {
    if is_peer(license, peer, credits) {
      every at, credit in credits {
        counted(peer[at]) >= counted(credit) or any later, other in credits {
          comes_before(whole, at, later) and counted(peer[later]) > counted(other)
        }
      }
    }
  } by {
    held_back_fills_each_cap(license, peer)
    prove every at, credit in credits {
      if has_no_more_after(peer, whole, cut, at) { counted(peer[at]) >= counted(credit) }
    }
  }
}
