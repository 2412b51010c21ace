// Why no tally can beat the one that `allocate` finds. None of this runs.
//
// When the search is stuck, it has a group of minimums that includes every short one. No tally can
// give that group more than its supply, which is the hours of the courses that serve it, within
// each cap. The stuck tally gives it all of that, and has met every other minimum.
import ./course { Course, Format }
import ./license { License }
import ./rulebook {
  counted, counted_as, counts_once, courses_of, is_allowed, is_rival, missing, placed_in, unmet,
}
import ./tally { Credit }

part proofs/optimality

pub spec fn fills_most(license: License, credits: [Credit]) -> Bool {
  every rival: List<Credit> {
    if is_rival(license, rival, courses_of(credits)) {
      unmet(license, credits) <= unmet(license, rival)
    }
  }
}

pub spec fn counts_most(license: License, credits: [Credit]) -> Bool {
  every rival: List<Credit> {
    if is_rival(license, rival, courses_of(credits)) { credits.sum(counted) >= rival.sum(counted) }
  }
}

spec fn fits(license: License, course: Course, minimum: Int) -> Bool {
  0 <= minimum < license.minimums.size and course.subjects.has(license.minimums[minimum].subject)
}

spec fn is_all_counted(credit: Credit) -> Bool { counted(credit) >= credit.course.hours.units }

spec fn is_at_cap(license: License, credits: [Credit], format: Format) -> Bool {
  license.caps.get(format) is some(cap) and counted_as(credits, format) >= cap.units
}

// No more of this course's hours could count.
pub spec fn is_spent(license: License, credits: [Credit], credit: Credit) -> Bool {
  is_all_counted(credit) or is_at_cap(license, credits, credit.course.format)
}

// No course of this format has spare hours for the minimum.
pub spec fn is_used_up(license: License, credits: [Credit], format: Format, minimum: Int) -> Bool {
  every credit in credits {
    if credit.course.format == format and fits(license, credit.course, minimum) {
      is_all_counted(credit)
    }
  }
}

pub spec fn has_no_spare_hours(license: License, credits: [Credit], minimum: Int) -> Bool {
  every format: Format {
    is_used_up(license, credits, format, minimum) or is_at_cap(license, credits, format)
  }
}

pub spec fn has_no_trade(license: License, credits: [Credit], giver: Int, taker: Int) -> Bool {
  every credit in credits {
    if credit.placed[giver] != 0 {
      not fits(license, credit.course, taker)
        and is_used_up(license, credits, credit.course.format, taker)
    }
  }
}

pub spec fn has_all_short(license: License, credits: [Credit], group: [Int]) -> Bool {
  every minimum in 0..license.minimums.size {
    group.has(minimum) or missing(license, credits, minimum) <= 0
  }
}

// The minimum can only get more hours by taking them from the rest of its group.
pub spec fn is_dead_end(license: License, credits: [Credit], group: [Int], minimum: Int) -> Bool {
  has_no_spare_hours(license, credits, minimum) and every giver in 0..license.minimums.size {
    group.has(giver) or has_no_trade(license, credits, giver, minimum)
  }
}

pub spec fn has_no_electives(credits: [Credit]) -> Bool {
  every credit in credits { credit.elective == 0 }
}

pub spec fn is_stuck(license: License, credits: [Credit], group: [Int]) -> Bool {
  has_no_electives(credits)
    and has_all_short(license, credits, group)
    and every minimum in group { is_dead_end(license, credits, group, minimum) }
}

pub proof fn stuck_fills_most(license: License, credits: [Credit], group: [Int]) {
  require is_allowed(license, credits), is_stuck(license, credits, group)
  claim fills_most(license, credits)

  prove every rival: List<Credit> {
    if is_rival(license, rival, courses_of(credits)) {
      unmet(license, credits) <= unmet(license, rival)
    }
  } by {
    stuck_beats(license, credits, group, rival)
  }
}

pub proof fn spent_counts_most(license: License, credits: [Credit]) {
  require is_allowed(license, credits),
    every credit in credits { is_spent(license, credits, credit) }
  claim counts_most(license, credits)

  prove every rival: List<Credit> {
    if is_rival(license, rival, courses_of(credits)) { credits.sum(counted) >= rival.sum(counted) }
  } by {
    spent_beats(license, credits, rival)
  }
}

pub proof fn electives_meet_nothing(license: License, a: [Credit], b: [Credit]) {
  require a.size == b.size, every at, credit in a { credit.placed == b[at].placed }
  claim unmet(license, a) == unmet(license, b)
}
