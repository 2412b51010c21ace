// Decides which hours are over a cap. They're the latest, unless the minimums can't do without
// them.
import ./allocate { fill_minimums }
import ./course { Course, Format }
import ./hours { Figure, Hundredths }
import ./license { Cycle }
import ./optimality { are_alike, differ_only_at, gap, has_no_electives, hours_as, lacks_only_a_gap }
import ./rulebook {
  comes_before, counted, counted_as, courses_of, fills_caps_by_date, is_allowed, is_best, is_peer,
  is_rival, only_caps_hold_back, unmet,
}
import ./tally { Credit, Tally }

part proofs/caps

// Gives a tally whose courses have just the hours that count, or none if they all do.
pub fn cut_to_caps(cycle: Cycle, courses: [Course]) -> Tally? {
  proved require every course in courses { cycle.covers(course.taken_on) }
  claim (result is none) == is_under_caps(cycle, courses)
  claim if result is some(it) {
    identical(it.cycle, cycle) and is_best_cut(cycle, courses, it.credits)
  }

  var tally = Tally(cycle)
  for at, course in courses {
    invariant courses_of(tally.credits) == courses[..at]

    tally.add(course)
  }

  if Format.all.all(format => excess(tally, format) == 0) { return none }

  fill_minimums(edit tally)
  least_unmet = tally.unmet()
  order = by_date(courses)
  for turn, at in reverse order {
    invariant unmet(cycle, tally.credits) <= least_unmet
    invariant has_cut(cycle, courses, courses_of(tally.credits), order[turn..], least_unmet)

    spec before = courses_of(tally.credits)
    cut(edit tally, at, least_unmet)
    proof cuts_the_next(
      cycle,
      courses,
      before,
      courses_of(tally.credits),
      order[turn + 1..],
      at,
      least_unmet,
    )
  }

  tally
}

// The courses' positions, from the first that was finished. Those of one day go as they were
// logged.
fn by_date(courses: [Course]) -> List<Int> {
  claim every at in result { 0 <= at < courses.size }
  claim every at in 0..courses.size { result.has(at) }
  claim every turn, at in result {
    every later in turn + 1..result.size { comes_before(courses, at, result[later]) }
  }

  List.filled_by(courses.size, at => at).sorted_by(at => (courses[at].taken_on, at))
}

// How many hours the tally's courses have beyond this format's cap.
fn excess(tally: Tally, format: Format) -> Hundredths {
  spec courses = courses_of(tally.credits)
  claim result == taken(courses, format) - countable(tally.cycle, courses, format)

  cap = tally.cycle.caps.get(format) else return 0
  max(tally.taken_as(format) - cap.units, 0)
}

// Takes as much of its format's excess out of a course as the minimums can spare.
fn cut(edit tally: Tally, at: Int, least_unmet: Hundredths) {
  proved require has_no_electives(tally.credits), unmet(tally.cycle, tally.credits) <= least_unmet
  proved require 0 <= at < tally.credits.size

  spec before = courses_of(old tally.credits)
  claim identical(tally.cycle, old tally.cycle), has_no_electives(tally.credits)
  claim differ_only_at(courses_of(tally.credits), before, at)
  claim is_cut_from(tally.cycle, courses_of(tally.credits), before)
  claim unmet(tally.cycle, tally.credits) <= least_unmet
  claim is_least(tally.cycle, before, at, tally.credits[at].course.hours.units, least_unmet)

  hours = tally.credits[at].course.hours.units
  fits = max(hours - excess(tally, tally.credits[at].course.format), 0)
  proof cutting_excess_is_least(tally.cycle, before, at, fits, least_unmet)
  is_all_spare = tally.credits[at].counted() <= fits
  tally.resize(at, Figure.units(fits))
  proof cutting_excess_fills_caps(tally.cycle, before, courses_of(tally.credits), at)
  if is_all_spare { return }

  // Other courses stand in for it where they can, and it keeps the hours that they can't make up.
  fill_minimums(edit tally)
  needed = tally.unmet() - least_unmet
  if needed > 0 {
    spec short = tally.credits
    proof needed_is_least(tally.cycle, old tally.credits, short, at, least_unmet)
    tally.resize(at, Figure.units(fits + needed))
    fill_minimums(edit tally)
    proof needed_is_enough(tally.cycle, old tally.credits, short, tally.credits, at, least_unmet)
  }
}
