// Looks for a chain of moves that would give more hours to a minimum that's short.
import ./course { Format }
import ./optimality {
  has_all_short, has_no_electives, has_no_spare_hours, has_no_trade, is_dead_end, is_stuck,
  is_used_up,
}
import ./tally { Tally }

// The hours that one course has under one minimum.
pub data Slot { course: Int, minimum: Int }

// A move adds hours to one slot. It may first have to free them, or their room under a cap, by
// taking hours out of another.
pub data Move { to: Slot, from: Slot? }

// Each move in a chain refills the minimum that the move before it took hours from. When there's no
// chain, `tried` has the minimums that are short, and all that could have passed hours to them.
pub type Search = found(chain: List<Move>) | stuck(tried: List<Int>)

// The search is breadth first, since the shortest chain never needs the same spare hours twice.
pub fn search(tally: Tally) -> Search {
  proved require has_no_electives(tally.credits)
  claim if result is :stuck(group) { is_stuck(tally.cycle, tally.credits, group) }

  count = tally.cycle.minimums.size
  var tried = List<Int>()
  for minimum in 0..count {
    if tally.missing(minimum) > 0 { tried.push(minimum) }
  }

  var chains = List.filled(count, List<Move>()), next = 0
  while next < tried.size {
    // Each minimum that has had its turn can only get hours from others that are in `tried`.
    invariant every at in 0..next { is_dead_end(tally.cycle, tally.credits, tried, tried[at]) }

    // The short minimums stay in `tried`, since it only grows.
    invariant 0 <= next <= tried.size, has_all_short(tally.cycle, tally.credits, tried)

    minimum = tried[next]
    if find_spare_hours(tally, minimum) is some(move) { return :found(chains[minimum] + [move]) }
    for other in 0..count {
      // Without this, the proof needs the longer search.
      invariant has_all_short(tally.cycle, tally.credits, tried)

      invariant every giver in 0..other {
        tried.has(giver) or has_no_trade(tally.cycle, tally.credits, giver, minimum)
      }

      if not tried.has(other) and find_trade(tally, other, minimum) is some(move) {
        chains[other] = chains[minimum] + [move]
        tried.push(other)
      }
    }

    next += 1
  }

  :stuck(tried)
}

// Finds hours for a minimum that aren't counted yet, and that no cap holds back.
fn find_spare_hours(tally: Tally, minimum: Int) -> Move? {
  claim if result is none { has_no_spare_hours(tally.cycle, tally.credits, minimum) }

  for format in Format.all {
    if find_course(tally, format, minimum) is some(course) and tally.room(format) != 0 {
      return Move { to: Slot { course, minimum }, from: none }
    }
  }

  none
}

// Finds a way to pass hours from one minimum to another. Either a course covers both subjects, or
// it gives up its room under a cap to a course that covers the other.
fn find_trade(tally: Tally, giver: Int, taker: Int) -> Move? {
  claim if result is none { has_no_trade(tally.cycle, tally.credits, giver, taker) }

  // Each format is only searched once, since a log may have hundreds of courses in one.
  var used_up = List<Format>()
  for at, credit in tally.credits {
    invariant every format in used_up { is_used_up(tally.cycle, tally.credits, format, taker) }
    invariant every it in tally.credits[..at] {
      it.placed[giver] == 0
        or (used_up.has(it.course.format)
          and not it.course.subjects.has(tally.cycle.minimums[taker].subject))
    }

    if credit.placed[giver] == 0 { continue }
    from = Slot { course: at, minimum: giver }
    if tally.fits(at, taker) {
      return Move { to: Slot { course: at, minimum: taker }, from }
    }

    if used_up.has(credit.course.format) { continue }
    if find_course(tally, credit.course.format, taker) is some(course) {
      return Move { to: Slot { course, minimum: taker }, from }
    }

    used_up.push(credit.course.format)
  }

  none
}

// Finds a course of this format that has spare hours, and covers the minimum's subject.
fn find_course(tally: Tally, format: Format, minimum: Int) -> Int? {
  claim if result is none { is_used_up(tally.cycle, tally.credits, format, minimum) }

  for at, credit in tally.credits {
    if credit.course.format == format and tally.fits(at, minimum) and tally.spare(at) > 0 {
      return at
    }
  }

  none
}
