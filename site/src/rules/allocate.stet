// Puts each course's hours wherever they fill the most need. This is a maximum flow, from formats
// through courses to minimums, and a chain of moves is one of its augmenting paths.
import ./course { Course, Format }
import ./hours { Hundredths }
import ./license { License }
import ./optimality { has_no_electives }
import ./rulebook { courses_of, is_best, is_eligible, unmet }
import ./tally { Tally }

// The hours that one course has under one minimum.
data Place { course: Int, minimum: Int }

// A move adds hours in one place. It may first have to free them, or their room under a cap, by
// taking hours out of another.
data Move { to: Place, from: Place? }

// Each move in a chain refills the minimum that the move before it took hours from. When there's no
// chain, `tried` has the minimums that are short, and all that could have passed hours to them.
type Search = found(chain: List<Move>) | stuck(tried: List<Int>)

// The courses go in one at a time, as they were logged. So a new course only moves earlier hours if
// that fills more need, and a minimum that has been met stays met.
pub fn allocate(license: License, courses: [Course]) -> Tally {
  claim identical(result.license, license)
  claim is_best(license, courses, result.credits)

  var tally = Tally(license)
  for at, course in courses {
    invariant identical(tally.license, license), optimality.fills_most(license, tally.credits)
    invariant has_no_electives(tally.credits)
    invariant courses_of(tally.credits) == courses[..at].filter(it => is_eligible(license, it))

    if not license.accepts(course) { continue }
    tally.add(course)
    fill_minimums(edit tally)
  }

  count_electives(edit tally)
  tally
}

spec fn is_same_log(a: Tally, b: Tally) -> Bool {
  identical(a.license, b.license) and courses_of(a.credits) == courses_of(b.credits)
}

fn fill_minimums(edit tally: Tally) {
  proved require has_no_electives(tally.credits)
  claim has_no_electives(tally.credits)
  claim is_same_log(tally, old tally), optimality.fills_most(tally.license, tally.credits)

  loop {
    invariant is_same_log(tally, old tally), has_no_electives(tally.credits)

    match search(tally) {
      :found(chain) => follow(edit tally, chain)
      :stuck(tried) => {
        proof optimality.stuck_fills_most(tally.license, tally.credits, tried)
        return
      }
    }
  }
}

fn count_electives(edit tally: Tally) {
  claim is_same_log(tally, old tally), optimality.counts_most(tally.license, tally.credits)
  claim unmet(tally.license, tally.credits) == unmet(tally.license, old tally.credits)

  for course in 0..tally.credits.size {
    invariant is_same_log(tally, old tally)
    invariant every at, credit in tally.credits { credit.placed == (old tally).credits[at].placed }
    invariant every at in 0..course {
      optimality.is_spent(tally.license, tally.credits, tally.credits[at])
    }

    tally.count_as_elective(course)
  }

  proof optimality.spent_counts_most(tally.license, tally.credits)
  proof optimality.electives_meet_nothing(tally.license, tally.credits, old tally.credits)
}

// Every move in a chain is for the same number of hours, so only the first minimum's sum changes.
fn follow(edit tally: Tally, chain: [Move]) {
  proved require has_no_electives(tally.credits)
  claim is_same_log(tally, old tally), has_no_electives(tally.credits)

  var hours = tally.missing(chain[0].to.minimum)
  for move in chain { hours = min(hours, most_hours(tally, move)) }

  for move in chain {
    invariant is_same_log(tally, old tally), has_no_electives(tally.credits)

    if move.from is some(from) { tally.withdraw(from.course, from.minimum, hours) }

    // allow(slow-guard): the search that found this move took far longer.
    tally.place(move.to.course, move.to.minimum, hours)
  }
}

fn most_hours(tally: Tally, move: Move) -> Hundredths {
  from = move.from else return tally.usable(move.to.course)
  placed = tally.credits[from.course].placed[from.minimum]
  if from.course == move.to.course { placed } else { min(placed, tally.spare(move.to.course)) }
}

// The search is breadth first, since the shortest chain never needs the same spare hours twice.
fn search(tally: Tally) -> Search {
  proved require has_no_electives(tally.credits)
  claim if result is :stuck(group) { optimality.is_stuck(tally.license, tally.credits, group) }

  count = tally.license.minimums.size
  var tried = List<Int>()
  for minimum in 0..count {
    if tally.missing(minimum) > 0 { tried.push(minimum) }
  }

  var chains = List.filled(count, List<Move>()), next = 0
  while next < tried.size {
    invariant 0 <= next <= tried.size
    invariant optimality.has_all_short(tally.license, tally.credits, tried)
    invariant every at in 0..next {
      optimality.is_dead_end(tally.license, tally.credits, tried, tried[at])
    }

    minimum = tried[next]
    if find_spare_hours(tally, minimum) is some(move) { return :found(chains[minimum] + [move]) }
    for other in 0..count {
      invariant next < tried.size, tried[next] == minimum
      invariant optimality.has_all_short(tally.license, tally.credits, tried)
      invariant every at in 0..next {
        optimality.is_dead_end(tally.license, tally.credits, tried, tried[at])
      }

      invariant every giver in 0..other {
        tried.has(giver) or optimality.has_no_trade(tally.license, tally.credits, giver, minimum)
      }

      if not tried.has(other) and find_trade(tally, other, minimum) is some(move) {
        chains[other] = chains[minimum] + [move]
        tried.push(other)
      }
    }

    next += 1
  }

  :stuck(tried)
}

// Finds hours for a minimum that aren't counted yet, and that no cap holds back.
fn find_spare_hours(tally: Tally, minimum: Int) -> Move? {
  claim if result is none {
    optimality.has_no_spare_hours(tally.license, tally.credits, minimum)
  }

  for format in Format.all {
    if find_course(tally, format, minimum) is some(course) and tally.room(format) != 0 {
      return Move { to: Place { course, minimum }, from: none }
    }
  }

  none
}

// Finds a way to pass hours from one minimum to another. Either a course covers both subjects, or
// it gives up its room under a cap to a course that covers the other.
fn find_trade(tally: Tally, giver: Int, taker: Int) -> Move? {
  claim if result is none {
    optimality.has_no_trade(tally.license, tally.credits, giver, taker)
  }

  for at, credit in tally.credits {
    if credit.placed[giver] == 0 { continue }
    from = Place { course: at, minimum: giver }
    if tally.fits(at, taker) {
      return Move { to: Place { course: at, minimum: taker }, from }
    }

    if find_course(tally, credit.course.format, taker) is some(course) {
      return Move { to: Place { course, minimum: taker }, from }
    }
  }

  none
}

// Finds a course of this format that has spare hours, and covers the minimum's subject.
fn find_course(tally: Tally, format: Format, minimum: Int) -> Int? {
  claim if result is none {
    optimality.is_used_up(tally.license, tally.credits, format, minimum)
  }

  for at, credit in tally.credits {
    if credit.course.format == format and tally.fits(at, minimum) and tally.spare(at) > 0 {
      return at
    }
  }

  none
}
