// What must hold of the hours that are over a cap. The rule is rulebook.fills_caps_by_date, which
// every standing keeps. These say what that means for her and for an auditor.
import ./course { Course }
import ./history { History }
import ./license { Cycle, License }
import ./rulebook {
  ahead, is_earlier_under_cap, comes_before, counted, counted_as, courses_of, fills_caps_by_date,
  is_allowed, is_best, is_in, is_peer, is_rival, only_caps_hold_back, unmet,
}
import ./standing { Standing }
import ./tally { Credit }

part proofs/cap_promises

import ./caps
import ./optimality

// An auditor reads by date, and counts nothing more of a format once some of it hasn't fitted.
spec fn is_strictly_by_date(credits: [Credit]) -> Bool {
  every at, credit in credits {
    every later, other in credits {
      if comes_before(courses_of(credits), at, later)
          and other.course.format == credit.course.format {
        counted(credit) == credit.course.hours.units or counted(other) == 0
      }
    }
  }
}

// If the auditor's count can leave as little missing from the minimums, it's the page's count.
pub proof fn an_auditor_counts_the_same(standing: Standing, audit: [Credit]) {
  require is_peer(standing.cycle, audit, standing.credits), is_strictly_by_date(audit)
  claim every at, credit in standing.credits { counted(credit) == counted(audit[at]) }

  spec credits = standing.credits
  caps.held_back_fills_each_cap(standing.cycle, credits)
  caps.held_back_fills_each_cap(standing.cycle, audit)
  one_is_latest(credits, audit, credits.size)
  prove every last in 0..credits.size {
    not is_latest_difference(credits, audit, last, credits.size)
  } by {
    if is_latest_difference(credits, audit, last, credits.size) {
      peer_has_more_of_the_latest(standing.cycle, credits, audit, last)
      spec format = credits[last].course.format
      optimality.sum_le_but_one(
        credits,
        audit,
        it => if it.course.format == format { counted(it) } else { 0 },
        it => if it.course.format == format { counted(it) } else { 0 },
        last,
        -1,
      )
      prove counted_as(credits, format) < counted_as(audit, format)
    }
  }
}

// An hour only counts ahead of an earlier course's if it's under a minimum.
pub proof fn only_a_minimum_goes_first(standing: Standing, at: Int, later: Int) {
  spec credits = standing.credits

  require 0 <= at < credits.size, 0 <= later < credits.size
  require comes_before(courses_of(credits), at, later)
  require credits[at].course.format == credits[later].course.format

  claim counted(credits[at]) == credits[at].course.hours.units or credits[later].elective == 0

  if counted(credits[at]) < credits[at].course.hours.units and credits[later].elective > 0 {
    // Otherwise the later course could hand some of its room back.
    spec less = Credit { ..credits[later], elective: credits[later].elective - 1 }
    spec more = Credit { ..credits[at], elective: credits[at].elective + 1 }
    spec peer = credits.with_item_at(later, less).with_item_at(at, more)
    prove courses_of(peer) == courses_of(credits)

    peer_has_more_of_the_latest(standing.cycle, credits, peer, later)
  }
}

// A course is said to count ahead by just as much as it has beyond the auditor's count.
pub proof fn what_counts_ahead_is_beyond_an_audit(standing: Standing, audit: [Credit]) {
  spec cycle = standing.cycle
  spec credits = standing.credits

  require is_allowed(cycle, audit), only_caps_hold_back(cycle, audit)
  require courses_of(audit) == courses_of(credits), is_strictly_by_date(audit)

  claim every at, credit in credits {
    ahead(cycle, credits, at) == max(counted(credit) - counted(audit[at]), 0)
  } by {
    cap_around(cycle, credits, audit, at, credits.size)
    prove counted(audit[at]) == 0 or are_earlier_whole(audit, at)
    prove counted(audit[at]) == credit.course.hours.units or are_later_over(audit, at)
  }
}

// The harm to avoid is a difference from the auditor's count that nothing explains.
pub proof fn no_cap_is_out_of_order_unnoted(standing: Standing, audit: [Credit], at: Int) {
  spec cycle = standing.cycle
  spec credits = standing.credits

  require is_allowed(cycle, audit), only_caps_hold_back(cycle, audit)
  require courses_of(audit) == courses_of(credits), is_strictly_by_date(audit)
  require 0 <= at < credits.size, counted(credits[at]) != counted(audit[at])

  claim any other, credit in credits {
    credit.course.format == credits[at].course.format and ahead(cycle, credits, other) > 0
  }

  what_counts_ahead_is_beyond_an_audit(standing, audit)
  one_has_more(cycle, credits, audit, at, credits[at].course.format)
}

// Hours that count ahead do fill a minimum, as their note says.
pub proof fn what_counts_ahead_fills_a_minimum(standing: Standing, at: Int) {
  spec credits = standing.credits

  require 0 <= at < credits.size

  claim ahead(standing.cycle, credits, at) <= credits[at].placed.sum()

  if credits[at].elective > 0 {
    prove every earlier, it in credits {
      if is_earlier_under_cap(credits, earlier, at) { counted(it) == it.course.hours.units }
    } by {
      if is_earlier_under_cap(credits, earlier, at) {
        only_a_minimum_goes_first(standing, earlier, at)
      }
    }

    cap_around(standing.cycle, credits, credits, at, credits.size)
  }
}

// Two logs have the same courses, all of different days. Each course counts as much in both.
pub proof fn the_order_of_logging_changes_no_cap(
  license: License,
  log: [Course],
  other_log: [Course],
) {
  require is_permutation(log, other_log), log.all_distinct(course => course.taken_on)
  claim if History(license, log) returns one {
    if History(license, other_log) returns other {
      every at, standing in one.cycles { count_alike(standing.credits, other.cycles[at].credits) }
    }
  }

  spec accepted = rulebook.accepted_by(license, log)
  spec other_accepted = rulebook.accepted_by(license, other_log)
  permutation_filter(log, other_log, course => not course.refused_by.has(license.id))
  if History(license, log) returns one {
    if History(license, other_log) returns other {
      prove every at, standing in one.cycles {
        count_alike(standing.credits, other.cycles[at].credits)
      } by {
        prove identical(standing.cycle, other.cycles[at].cycle)
        permutation_filter(accepted, other_accepted, course => is_in(standing.cycle, course))
        cycles_count_alike(standing, other.cycles[at], accepted, other_accepted)
      }
    }
  }
}

spec fn count_alike(one: [Credit], other: [Credit]) -> Bool {
  is_permutation(courses_of(one), courses_of(other)) and every a in one {
    every b in other { a.course != b.course or counted(a) == counted(b) }
  }
}
