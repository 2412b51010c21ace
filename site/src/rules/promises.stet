// The specification's rules, stated of any cycle and log, and then of the logbook's histories,
// which are what the page shows.
import ./carry_promises { more_is_no_worse }
import ./checks
import ./course { Course }
import ./history { History, is_best_in_each }
import ./license { Cycle, License }
import ./logbook { Logbook }
import ./rulebook { accepted_by, counts_once, courses_of, is_in, is_rival, is_within_caps, unmet }
import ./spellings
import ./standing { Standing, can_carry_in }
import ./tally { Credit }

// No cycle knows what another has counted, so an hour can serve several licenses.
pub proof fn an_hour_serves_one_subject(
  cycle: Cycle,
  log: [Course],
  previous: Cycle?,
  carried: Int,
) {
  require can_carry_in(cycle, previous, carried)
  claim if Standing(cycle, log, previous: previous, carried: carried) returns standing {
    courses_of(standing.credits) == log.filter(course => is_in(cycle, course))
      and every credit in standing.credits { counts_once(cycle, credit) }
  }
}

pub proof fn hours_beyond_a_cap_never_count(
  cycle: Cycle,
  log: [Course],
  previous: Cycle?,
  carried: Int,
) {
  require can_carry_in(cycle, previous, carried)
  claim if Standing(cycle, log, previous: previous, carried: carried) returns standing {
    is_within_caps(cycle, standing.credits)
  }
}

pub proof fn logging_never_grows_a_shortfall(license: License, log: [Course], longer: [Course]) {
  require log.size <= longer.size, longer[..log.size] == log
  claim if History(license, log) returns before {
    if History(license, longer) returns after { is_no_worse(before, after) }
  }

  if History(license, log) returns before {
    if History(license, longer) returns after { longer_is_no_worse(log, longer, before, after) }
  }
}

// The harm to avoid is false comfort. However the hours are placed, she's never told that she needs
// less than a requirement asks beyond the courses that she really took for it. Carried hours lower
// the total, and never a minimum.
pub proof fn no_false_comfort(cycle: Cycle, log: [Course], previous: Cycle?, carried: Int) {
  require can_carry_in(cycle, previous, carried)

  spec taken = log.filter(course => is_in(cycle, course))
  claim if Standing(cycle, log, previous: previous, carried: carried) returns standing {
    is_honest(cycle, taken, carried, standing.shortfall)
  }

  prove every credits: List<Credit> {
    if rulebook.is_allowed(cycle, credits) {
      is_honest(cycle, courses_of(credits), carried, rulebook.shortfall(cycle, credits, carried))
    }
  } by {
    allowed_is_honest(cycle, credits, carried)
  }
}

pub proof fn every_card_keeps_the_rules(book: Logbook) {
  claim if book.histories() returns histories {
    every history in histories {
      every standing in history.cycles { keeps_the_rules(history.license, standing, book.courses) }
    }
  }

  prove every standing: Standing {
    is_honest(standing.cycle, courses_of(standing.credits), standing.carried, standing.shortfall)
  } by {
    allowed_is_honest(standing.cycle, standing.credits, standing.carried)
  }

  prove every license: License {
    every cycle: Cycle {
      accepted_by(license, book.courses).filter(course => is_in(cycle, course))
        == taken_for(license, cycle, book.courses)
    }
  } by {
    two_filters_are_one(license, cycle, book.courses)
  }
}

proof fn two_filters_are_one(license: License, cycle: Cycle, log: [Course]) {
  claim accepted_by(license, log).filter(course => is_in(cycle, course))
    == taken_for(license, cycle, log)

  if log.size > 0 { two_filters_are_one(license, cycle, log[..log.size - 1]) }
}

spec fn taken_for(license: License, cycle: Cycle, log: [Course]) -> [Course] {
  log.filter(course => is_in(cycle, course) and not course.refused_by.has(license.id))
}

spec fn keeps_the_rules(license: License, standing: Standing, log: [Course]) -> Bool {
  cycle = standing.cycle
  taken = taken_for(license, cycle, log)
  courses_of(standing.credits) == taken
    and (every credit in standing.credits { counts_once(cycle, credit) })
    and is_within_caps(cycle, standing.credits)
    and is_honest(cycle, taken, standing.carried, standing.shortfall)
}

// A claim can't call a method that edits, so this and the next two make the calls themselves.
// They're never run.
pub fn saving_a_new_course_grows_no_shortfall(book: Logbook, course: Course) -> ProofOnly<Bool> {
  require not book.courses.any(other => other.id == course.id)
  claim if succeeds { result }

  var next = copy book
  next.save_course(course)
  (before, after) = (book.histories(), next.histories())

  // The licenses haven't changed, so their cards are in the same order.
  prove identical(after.map(it => it.license), before.map(it => it.license))
  prove every at, history in after { is_no_worse(before[at], history) } by {
    longer_is_no_worse(book.courses, next.courses, before[at], history)
  }

  proof_only(
    after.size == before.size and every at, history in after { is_no_worse(before[at], history) },
  )
}

pub fn the_preview_is_what_gets_saved(
  book: Logbook,
  license: License,
  course: Course,
  seen: Course?,
) -> ProofOnly<Bool> {
  claim if succeeds { result }

  var next = copy book
  next.save_course(course, seen: seen)
  (preview, saved) = (book.history_with(license, course), History(license, next.courses))
  proof_only(identical(preview, saved))
}

// The cards, the reports and the plan all follow from the log, so they're as they were too.
pub fn undo_brings_a_license_back(book: Logbook, id: Str) -> ProofOnly<Bool> {
  proved require logbook.has_unique_ids(book), checks.all_pass(book.licenses, book.courses)
  proved require spellings.agree(book.licenses, book.courses)
  claim succeeds and result

  var next = copy book
  if next.delete_license(id) is some((license, at)) { next.put_license_back(license, at) }
  proof_only(identical(next, book))
}

spec fn is_no_worse(before: History, after: History) -> Bool {
  identical(after.license, before.license)
    and every at, standing in after.cycles { standing.shortfall <= before.cycles[at].shortfall }
}

proof fn longer_is_no_worse(log: [Course], longer: [Course], before: History, after: History) {
  require log.size <= longer.size, longer[..log.size] == log
  require identical(after.license, before.license)
  require is_best_in_each(before, log), is_best_in_each(after, longer)
  claim is_no_worse(before, after)

  // Each old tally is one of the rivals that the new one is at least as good as.
  prove longer == log + longer[log.size..]
  prove accepted_by(after.license, longer)
    == accepted_by(before.license, log) + accepted_by(after.license, longer[log.size..])
  prove every at, standing in after.cycles {
    is_rival(standing.cycle, before.cycles[at].credits, courses_of(standing.credits))
  }

  more_is_no_worse(before, after, before.license.kept.size)
}

spec fn is_honest(cycle: Cycle, taken: [Course], carried: Int, shortfall: Int) -> Bool {
  shortfall >= cycle.required.units - carried - taken.sum(course => course.hours.units)
    and every minimum in cycle.minimums {
      shortfall >= minimum.hours.units - taken.sum(course => hours_on(course, minimum.subject))
    }
}

spec fn hours_on(course: Course, subject: Str) -> Int {
  if course.subjects.has(subject) { course.hours.units } else { 0 }
}

proof fn allowed_is_honest(cycle: Cycle, credits: [Credit], carried: Int) {
  require rulebook.is_allowed(cycle, credits)
  claim is_honest(cycle, courses_of(credits), carried, rulebook.shortfall(cycle, credits, carried))

  prove every at, minimum in cycle.minimums {
    unmet(cycle, credits)
      >= minimum.hours.units - credits.sum(it => hours_on(it.course, minimum.subject))
  } by {
    prove rulebook.placed_in(credits, at) <= credits.sum(it => hours_on(it.course, minimum.subject))
  }
}
