// Puts each course's hours wherever they fill the most need. This is a maximum flow, from formats
// through courses to minimums, and a chain of moves is one of its augmenting paths.
import ./caps { cut_to_caps }
import ./chains { Move, search }
import ./course { Course }
import ./hours { Hundredths }
import ./license { Cycle }
import ./optimality { has_no_electives }
import ./rulebook { courses_of, is_best, is_in, only_caps_hold_back, unmet }
import ./tally { Credit, Tally }

// The courses' dates decide which hours count, and the order of the log which subjects those get.
pub fn allocate(cycle: Cycle, courses: [Course]) -> Tally {
  claim identical(result.cycle, cycle)
  claim is_best(cycle, courses, result.credits), only_caps_hold_back(cycle, result.credits)
  claim rulebook.fills_caps_by_date(cycle, result.credits)

  accepted = courses.filter(course => cycle.covers(course.taken_on))
  cut = cut_to_caps(cycle, accepted) else {
    uncut = place_as_logged(cycle, courses)
    proof caps.nothing_over_is_by_date(cycle, uncut.credits)
    return uncut
  }

  var tally = place_as_logged(cycle, cut.credits.map(credit => credit.course))
  spec placed = tally.credits

  // The hours that were cut come back uncounted.
  for at, course in accepted {
    invariant identical(tally.cycle, cycle), tally.credits.size == accepted.size
    invariant every it, credit in tally.credits {
      credit == if it < at { Credit { ..placed[it], course: accepted[it] } } else { placed[it] }
    }

    tally.resize(at, course.hours)
  }

  prove courses_of(tally.credits) == accepted
  proof caps.cut_is_best(cycle, cut.credits, placed, tally.credits)
  tally
}

// The courses go in one at a time, as they were logged. So a new course only moves earlier hours if
// that fills more need, and a minimum that has been met stays met.
fn place_as_logged(cycle: Cycle, courses: [Course]) -> Tally {
  claim identical(result.cycle, cycle)
  claim is_best(cycle, courses, result.credits), only_caps_hold_back(cycle, result.credits)

  var tally = Tally(cycle)
  for at, course in courses {
    invariant identical(tally.cycle, cycle), optimality.fills_most(cycle, tally.credits)
    invariant has_no_electives(tally.credits)
    invariant courses_of(tally.credits) == courses[..at].filter(it => is_in(cycle, it))

    if not cycle.covers(course.taken_on) { continue }
    tally.add(course)
    fill_minimums(edit tally)
  }

  count_electives(edit tally)
  tally
}

spec fn is_same_log(a: Tally, b: Tally) -> Bool {
  identical(a.cycle, b.cycle) and courses_of(a.credits) == courses_of(b.credits)
}

pub fn fill_minimums(edit tally: Tally) {
  proved require has_no_electives(tally.credits)
  claim has_no_electives(tally.credits)
  claim is_same_log(tally, old tally), optimality.fills_most(tally.cycle, tally.credits)
  claim optimality.lacks_only_a_gap(tally.cycle, tally.credits)

  loop {
    match search(tally) {
      :found(chain) => follow(edit tally, chain)
      :stuck(tried) => {
        proof optimality.stuck_fills_most(tally.cycle, tally.credits, tried)
        proof optimality.stuck_lacks_only_a_gap(tally.cycle, tally.credits, tried)
        return
      }
    }
  }
}

fn count_electives(edit tally: Tally) {
  claim is_same_log(tally, old tally), optimality.counts_most(tally.cycle, tally.credits)
  claim unmet(tally.cycle, tally.credits) == unmet(tally.cycle, old tally.credits)
  claim only_caps_hold_back(tally.cycle, tally.credits)

  for course in 0..tally.credits.size {
    invariant is_same_log(tally, old tally)

    tally.count_as_elective(course)
  }

  proof optimality.spent_counts_most(tally.cycle, tally.credits)
  proof optimality.electives_meet_nothing(tally.cycle, tally.credits, old tally.credits)
}

// Every move in a chain is for the same number of hours, so only the first minimum's sum changes.
fn follow(edit tally: Tally, chain: [Move]) {
  proved require has_no_electives(tally.credits)
  claim is_same_log(tally, old tally), has_no_electives(tally.credits)

  var hours = tally.missing(chain[0].to.minimum)
  for move in chain { hours = min(hours, most_hours(tally, move)) }

  for move in chain {
    if move.from is some(from) { tally.withdraw(from.course, from.minimum, hours) }

    // allow(slow-guard): the search that found this move took far longer.
    tally.place(move.to.course, move.to.minimum, hours)
  }
}

fn most_hours(tally: Tally, move: Move) -> Hundredths {
  from = move.from else return tally.usable(move.to.course)
  placed = tally.credits[from.course].placed[from.minimum]
  if from.course == move.to.course { placed } else { min(placed, tally.spare(move.to.course)) }
}
