// What must hold between a license's cycles. The rule for how many hours carry is rulebook.carry.
// These say what it must never do, without looking at it.
import time
import ./checks { has_valid_cycles }
import ./course { Course }
import ./history { History, is_best_in_each }
import ./license { Cycle, License, cycle_of }
import ./rulebook { accepted_by, courses_of, is_in, is_rival, unmet }
import ./standing { Standing }

// The hours that a cycle counted from its own courses, and put under no minimum.
spec fn own_electives(standing: Standing) -> Int { standing.credits.sum(credit => credit.elective) }

pub proof fn only_spare_hours_carry(history: History, at: Int) {
  require 0 <= at < history.license.kept.size

  spec ended = history.cycles[at]
  spec hours = history.cycles[at + 1].carried

  // The ended cycle would still be complete without them.
  claim if hours > 0 {
    rulebook.shortfall(ended.cycle, ended.credits, ended.carried - hours) == 0
  }

  // Its own courses earned them, so no hour carries twice, and none was over a cap.
  claim if checks.has_valid_terms(ended.cycle) { hours <= own_electives(ended) }

  standing.counted_by_subject(ended.cycle, ended.credits)
}

pub proof fn no_course_counts_in_two_cycles(history: History, earlier: Int, later: Int) {
  require has_valid_cycles(history.license), 0 <= earlier < later <= history.license.kept.size
  claim every credit in history.cycles[earlier].credits {
    every other in history.cycles[later].credits { credit.course.taken_on < other.course.taken_on }
  }

  cycles_are_in_order(history.license, earlier, later)
}

// Two licenses are the same up to the cycle `last`, and two logs are the same up to its deadline.
// Whatever comes after that in either, those cycles have the same figures in both.
pub proof fn later_cycles_change_nothing(
  one: History,
  other: History,
  log: [Course],
  other_log: [Course],
  last: Int,
) {
  require is_best_in_each(one, log), is_best_in_each(other, other_log)
  require 0 <= last <= min(one.license.kept.size, other.license.kept.size)
  require one.license.id == other.license.id
  require every at in 0..=last {
    identical(cycle_of(one.license, at), cycle_of(other.license, at))
  }

  require has_valid_cycles(one.license)

  spec deadline = cycle_of(one.license, last).due_on

  require log.filter(it => it.taken_on <= deadline)
    == other_log.filter(it => it.taken_on <= deadline)

  claim every at in 0..=last {
    one.cycles[at].counted == other.cycles[at].counted
      and one.cycles[at].shortfall == other.cycles[at].shortfall
  }

  prove every at in 0..=last { identical(one.cycles[at].cycle, other.cycles[at].cycle) }
  prove every at in 0..=last {
    courses_of(one.cycles[at].credits) == courses_of(other.cycles[at].credits)
  } by {
    if at < last { cycles_are_in_order(one.license, at, last) }
    only_ended_courses_count(one.license, one.cycles[at].cycle, log, deadline)
    only_ended_courses_count(one.license, one.cycles[at].cycle, other_log, deadline)
  }

  prove every at in 0..=last {
    is_rival(one.cycles[at].cycle, other.cycles[at].credits, courses_of(one.cycles[at].credits))
      and is_rival(
        one.cycles[at].cycle,
        one.cycles[at].credits,
        courses_of(other.cycles[at].credits),
      )
  }

  more_is_no_worse(one, other, last)
  more_is_no_worse(other, one, last)
}

proof fn only_ended_courses_count(
  license: License,
  cycle: Cycle,
  log: [Course],
  deadline: time.Date,
) {
  require cycle.due_on <= deadline
  claim accepted_by(license, log).filter(it => is_in(cycle, it))
    == accepted_by(license, log.filter(it => it.taken_on <= deadline))
      .filter(it => is_in(cycle, it))
}

proof fn cycles_are_in_order(license: License, earlier: Int, later: Int) {
  require has_valid_cycles(license), 0 <= earlier < later <= license.kept.size
  claim cycle_of(license, earlier).due_on < cycle_of(license, later).starts_on
  claim cycle_of(license, later).starts_on <= cycle_of(license, later).due_on

  if earlier + 1 < later { cycles_are_in_order(license, earlier, later - 1) }
}

// The terms are the same, and the cycle's own courses do at least as much after as before.
pub spec fn earns_as_much(before: Standing, after: Standing) -> Bool {
  identical(after.cycle, before.cycle)
    and after.credits.sum(rulebook.counted) >= before.credits.sum(rulebook.counted)
    and unmet(after.cycle, after.credits) <= unmet(before.cycle, before.credits)
}

// A cycle that's no worse off carries no less into the next, and so on down the line.
pub proof fn more_is_no_worse(before: History, after: History, last: Int) {
  require 0 <= last <= min(before.license.kept.size, after.license.kept.size)
  require every at in 0..=last { earns_as_much(before.cycles[at], after.cycles[at]) }
  claim every at in 0..=last {
    after.cycles[at].counted >= before.cycles[at].counted
      and after.cycles[at].shortfall <= before.cycles[at].shortfall
  }

  if last > 0 {
    more_is_no_worse(before, after, last - 1)
    prove after.cycles[last - 1].shortfall >= 0
    prove before.cycles[last].carried == history.carried_into(before.cycles, last)
    prove after.cycles[last].carried == history.carried_into(after.cycles, last)
  }

  prove after.cycles[last].carried >= before.cycles[last].carried
}
