// Why no tally can beat the one that `allocate` finds. None of this runs.
//
// When the search is stuck, it has a group of minimums that includes every short one. No tally can
// give that group more than its supply, which is the hours of the courses that serve it, within
// each cap. The stuck tally gives it all of that, and has met every other minimum.
import ./course { Course, Format }
import ./license { Cycle }
import ./rulebook {
  counted, counted_as, counts_once, courses_of, is_allowed, is_rival, missing, placed_in, unmet,
}
import ./tally { Credit }

part proofs/optimality

pub spec fn fills_most(cycle: Cycle, credits: [Credit]) -> Bool {
  every rival: List<Credit> {
    if is_rival(cycle, rival, courses_of(credits)) { unmet(cycle, credits) <= unmet(cycle, rival) }
  }
}

pub spec fn counts_most(cycle: Cycle, credits: [Credit]) -> Bool {
  every rival: List<Credit> {
    if is_rival(cycle, rival, courses_of(credits)) { credits.sum(counted) >= rival.sum(counted) }
  }
}

spec fn fits(cycle: Cycle, course: Course, minimum: Int) -> Bool {
  0 <= minimum < cycle.minimums.size and course.subjects.has(cycle.minimums[minimum].subject)
}

spec fn is_all_counted(credit: Credit) -> Bool { counted(credit) >= credit.course.hours.units }

spec fn is_at_cap(cycle: Cycle, credits: [Credit], format: Format) -> Bool {
  cycle.caps.get(format) is some(cap) and counted_as(credits, format) >= cap.units
}

// No more of this course's hours could count.
pub spec fn is_spent(cycle: Cycle, credits: [Credit], credit: Credit) -> Bool {
  is_all_counted(credit) or is_at_cap(cycle, credits, credit.course.format)
}

// No course of this format has spare hours for the minimum.
pub spec fn is_used_up(cycle: Cycle, credits: [Credit], format: Format, minimum: Int) -> Bool {
  every credit in credits {
    if credit.course.format == format and fits(cycle, credit.course, minimum) {
      is_all_counted(credit)
    }
  }
}

pub spec fn has_no_spare_hours(cycle: Cycle, credits: [Credit], minimum: Int) -> Bool {
  every format: Format {
    is_used_up(cycle, credits, format, minimum) or is_at_cap(cycle, credits, format)
  }
}

pub spec fn has_no_trade(cycle: Cycle, credits: [Credit], giver: Int, taker: Int) -> Bool {
  every credit in credits {
    if credit.placed[giver] != 0 {
      not fits(cycle, credit.course, taker)
        and is_used_up(cycle, credits, credit.course.format, taker)
    }
  }
}

pub spec fn has_all_short(cycle: Cycle, credits: [Credit], group: [Int]) -> Bool {
  every minimum in 0..cycle.minimums.size {
    group.has(minimum) or missing(cycle, credits, minimum) <= 0
  }
}

// The minimum can only get more hours by taking them from the rest of its group.
pub spec fn is_dead_end(cycle: Cycle, credits: [Credit], group: [Int], minimum: Int) -> Bool {
  has_no_spare_hours(cycle, credits, minimum) and every giver in 0..cycle.minimums.size {
    group.has(giver) or has_no_trade(cycle, credits, giver, minimum)
  }
}

pub spec fn has_no_electives(credits: [Credit]) -> Bool {
  every credit in credits { credit.elective == 0 }
}

pub spec fn is_stuck(cycle: Cycle, credits: [Credit], group: [Int]) -> Bool {
  has_no_electives(credits)
    and has_all_short(cycle, credits, group)
    and every minimum in group { is_dead_end(cycle, credits, group, minimum) }
}

pub proof fn stuck_fills_most(cycle: Cycle, credits: [Credit], group: [Int]) {
  require is_allowed(cycle, credits), is_stuck(cycle, credits, group)
  claim fills_most(cycle, credits)

  prove every rival: List<Credit> {
    if is_rival(cycle, rival, courses_of(credits)) { unmet(cycle, credits) <= unmet(cycle, rival) }
  } by {
    stuck_beats(cycle, credits, group, rival)
  }
}

// What the group's minimums ask beyond all that these courses could give them.
pub spec fn gap(cycle: Cycle, courses: [Course], group: [Int]) -> Int {
  opaque
  demand(cycle, group)
    - can_give(cycle, courses, group, :live)
    - can_give(cycle, courses, group, :webinar)
    - can_give(cycle, courses, group, :self_study)
    - can_give(cycle, courses, group, :teaching)
}

// All that's missing is the gap of some group.
pub spec fn lacks_only_a_gap(cycle: Cycle, credits: [Credit]) -> Bool {
  any group: List<Int> {
    unmet(cycle, credits) <= gap(cycle, courses_of(credits), group)
  }
}

// They're the same courses, apart from their hours.
pub spec fn are_alike(a: [Course], b: [Course]) -> Bool {
  a.size == b.size and every at, course in a { course == Course { ..b[at], hours: course.hours } }
}

pub spec fn differ_only_at(a: [Course], b: [Course], at: Int) -> Bool {
  are_alike(a, b)
    and 0 <= at < a.size
    and every other, course in a { other == at or course.hours == b[other].hours }
}

pub proof fn stuck_lacks_only_a_gap(cycle: Cycle, credits: [Credit], group: [Int]) {
  require is_allowed(cycle, credits), is_stuck(cycle, credits, group)
  claim unmet(cycle, credits) <= gap(cycle, courses_of(credits), group)
  claim lacks_only_a_gap(cycle, credits)

  prove every format: Format {
    given_as(credits, group, format) >= can_give(cycle, courses_of(credits), group, format)
  } by {
    stuck_gives_supply(cycle, credits, group, format)
  }

  sum_by_format(credits, credit => given(credit, group), format => given_as(credits, group, format))
  unmet_by_group(cycle, credits, group)
}

// Credits that count no more than these courses have, but for `extra` hours of one, can close a gap
// by no more than that.
pub proof fn gap_is_unmet(
  cycle: Cycle,
  credits: [Credit],
  courses: [Course],
  group: [Int],
  at: Int,
  extra: Int,
) {
  require is_allowed(cycle, credits), are_alike(courses_of(credits), courses)
  require 0 <= at < courses.size, extra >= 0
  require every it, credit in credits {
    counted(credit) <= courses[it].hours.units + if it == at { extra } else { 0 }
  }

  claim gap(cycle, courses, group) <= unmet(cycle, credits) + extra

  prove every format: Format {
    given_as(credits, group, format)
      <= can_give(cycle, courses, group, format)
        + if courses[at].format == format { extra } else { 0 }
  } by {
    gives_at_most(cycle, credits, courses, group, format, at, extra)
  }

  sum_by_format(credits, credit => given(credit, group), format => given_as(credits, group, format))
  unmet_by_group(cycle, credits, group)
}

// As a course gets longer, each of its hours closes a gap by as much, until none does.
pub proof fn gap_closes_evenly(
  cycle: Cycle,
  short: [Course],
  middle: [Course],
  long: [Course],
  group: [Int],
  at: Int,
) {
  require differ_only_at(middle, short, at), differ_only_at(middle, long, at)
  require short[at].hours <= middle[at].hours <= long[at].hours

  spec added = middle[at].hours.units - short[at].hours.units
  claim gap(cycle, middle, group) <= max(gap(cycle, short, group) - added, gap(cycle, long, group))

  prove every format: Format {
    supplied(cycle, middle, group, format) - supply(cycle, middle[at], group, format)
        == supplied(cycle, short, group, format) - supply(cycle, short[at], group, format)
      and supplied(cycle, middle, group, format) - supply(cycle, middle[at], group, format)
        == supplied(cycle, long, group, format) - supply(cycle, long[at], group, format)
  } by {
    one_differs(middle, short, at, course => supply(cycle, course, group, format))
    one_differs(middle, long, at, course => supply(cycle, course, group, format))
  }

  prove serves(cycle, short[at], group) == serves(cycle, middle[at], group)
  prove serves(cycle, long[at], group) == serves(cycle, middle[at], group)
}

pub proof fn one_differs(a: [Course], b: [Course], at: Int, worth: fn(Course) -> Int) {
  require differ_only_at(a, b, at)
  claim a.sum(worth) - worth(a[at]) == b.sum(worth) - worth(b[at])
}

// Two sums compare as their items do, where one item may be off by `extra`.
pub proof fn sum_le_but_one<A, B>(
  a: [A],
  b: [B],
  of_a: fn(A) -> Int,
  of_b: fn(B) -> Int,
  at: Int,
  extra: Int,
) {
  require a.size == b.size
  require every it in 0..a.size {
    of_a(a[it]) <= of_b(b[it]) + if it == at { extra } else { 0 }
  }

  claim a.sum(of_a) <= b.sum(of_b) + if 0 <= at < a.size { extra } else { 0 }

  if a.size > 0 {
    sum_le_but_one(a[..a.size - 1], b[..a.size - 1], of_a, of_b, at, extra)
  }
}

pub proof fn spent_counts_most(cycle: Cycle, credits: [Credit]) {
  require is_allowed(cycle, credits), every credit in credits { is_spent(cycle, credits, credit) }
  claim counts_most(cycle, credits)

  prove every rival: List<Credit> {
    if is_rival(cycle, rival, courses_of(credits)) { credits.sum(counted) >= rival.sum(counted) }
  } by {
    spent_beats(cycle, credits, rival)
  }
}

pub proof fn electives_meet_nothing(cycle: Cycle, a: [Credit], b: [Credit]) {
  require a.size == b.size, every at, credit in a { credit.placed == b[at].placed }
  claim unmet(cycle, a) == unmet(cycle, b)
}
