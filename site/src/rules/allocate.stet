// Puts each course's hours wherever they fill the most need. This is a maximum flow, from formats
// through courses to minimums, and a chain of moves is one of its augmenting paths.
import ./caps { cut_to_caps }
import ./chains { Move, search }
import ./course { Course }
import ./hours { Hundredths }
import ./license { License }
import ./optimality { has_no_electives }
import ./rulebook { courses_of, is_best, is_eligible, only_caps_hold_back, unmet }
import ./tally { Credit, Tally }

// The courses' dates decide which hours count, and the order of the log which subjects those get.
pub fn allocate(license: License, courses: [Course]) -> Tally {
  claim identical(result.license, license)
  claim is_best(license, courses, result.credits), only_caps_hold_back(license, result.credits)
  claim rulebook.fills_caps_by_date(license, result.credits)

  accepted = courses.filter(course => license.accepts(course))
  cut = cut_to_caps(license, accepted) else {
    uncut = place_as_logged(license, courses)
    proof caps.nothing_over_is_by_date(license, uncut.credits)
    return uncut
  }

  var tally = place_as_logged(license, cut.credits.map(credit => credit.course))
  spec placed = tally.credits

  // The hours that were cut come back uncounted.
  for at, course in accepted {
    invariant identical(tally.license, license), tally.credits.size == accepted.size
    invariant every it, credit in tally.credits {
      credit == if it < at { Credit { ..placed[it], course: accepted[it] } } else { placed[it] }
    }

    tally.resize(at, course.hours)
  }

  prove courses_of(tally.credits) == accepted
  proof caps.cut_is_best(license, cut.credits, placed, tally.credits)
  tally
}

// The courses go in one at a time, as they were logged. So a new course only moves earlier hours if
// that fills more need, and a minimum that has been met stays met.
fn place_as_logged(license: License, courses: [Course]) -> Tally {
  claim identical(result.license, license)
  claim is_best(license, courses, result.credits), only_caps_hold_back(license, result.credits)

  var tally = Tally(license)
  for at, course in courses {
    invariant identical(tally.license, license), optimality.fills_most(license, tally.credits)
    invariant has_no_electives(tally.credits)
    invariant courses_of(tally.credits) == courses[..at].filter(it => is_eligible(license, it))

    if not license.accepts(course) { continue }
    tally.add(course)
    fill_minimums(edit tally)
  }

  count_electives(edit tally)
  tally
}

spec fn is_same_log(a: Tally, b: Tally) -> Bool {
  identical(a.license, b.license) and courses_of(a.credits) == courses_of(b.credits)
}

pub fn fill_minimums(edit tally: Tally) {
  proved require has_no_electives(tally.credits)
  claim has_no_electives(tally.credits)
  claim is_same_log(tally, old tally), optimality.fills_most(tally.license, tally.credits)
  claim optimality.lacks_only_a_gap(tally.license, tally.credits)

  loop {
    match search(tally) {
      :found(chain) => follow(edit tally, chain)
      :stuck(tried) => {
        proof optimality.stuck_fills_most(tally.license, tally.credits, tried)
        proof optimality.stuck_lacks_only_a_gap(tally.license, tally.credits, tried)
        return
      }
    }
  }
}

fn count_electives(edit tally: Tally) {
  claim is_same_log(tally, old tally), optimality.counts_most(tally.license, tally.credits)
  claim unmet(tally.license, tally.credits) == unmet(tally.license, old tally.credits)
  claim only_caps_hold_back(tally.license, tally.credits)

  for course in 0..tally.credits.size {
    invariant is_same_log(tally, old tally)

    tally.count_as_elective(course)
  }

  proof optimality.spent_counts_most(tally.license, tally.credits)
  proof optimality.electives_meet_nothing(tally.license, tally.credits, old tally.credits)
}

// Every move in a chain is for the same number of hours, so only the first minimum's sum changes.
fn follow(edit tally: Tally, chain: [Move]) {
  proved require has_no_electives(tally.credits)
  claim is_same_log(tally, old tally), has_no_electives(tally.credits)

  var hours = tally.missing(chain[0].to.minimum)
  for move in chain { hours = min(hours, most_hours(tally, move)) }

  for move in chain {
    if move.from is some(from) { tally.withdraw(from.course, from.minimum, hours) }

    // allow(slow-guard): the search that found this move took far longer.
    tally.place(move.to.course, move.to.minimum, hours)
  }
}

fn most_hours(tally: Tally, move: Move) -> Hundredths {
  from = move.from else return tally.usable(move.to.course)
  placed = tally.credits[from.course].placed[from.minimum]
  if from.course == move.to.course { placed } else { min(placed, tally.spare(move.to.course)) }
}
