part of cap_promises

proof fn cycles_count_alike(one: Standing, other: Standing, log: [Course], other_log: [Course]) {
  require identical(one.cycle, other.cycle)
  require is_best(one.cycle, log, one.credits), is_best(one.cycle, other_log, other.credits)
  require is_permutation(courses_of(one.credits), courses_of(other.credits))
  require log.all_distinct(course => course.taken_on)
  claim count_alike(one.credits, other.credits)

  spec cycle = one.cycle
  spec a = one.credits
  spec b = other.credits
  prove courses_of(a).all_distinct(course => course.taken_on)

  // Each is a peer of the other once it's in the other's order.
  spec b_as_a = in_order_of(a, b)
  spec a_as_b = in_order_of(b, a)
  reordering_keeps_the_rules(cycle, a, b)
  reordering_keeps_the_rules(cycle, b, a)
  peers_of_each_other(cycle, a, b, a_as_b, b_as_a)
}

// Where they last differ, each would have to count more than the other.
proof fn peers_of_each_other(
  cycle: Cycle,
  a: [Credit],
  b: [Credit],
  a_as_b: [Credit],
  b_as_a: [Credit],
) {
  require fills_caps_by_date(cycle, a), fills_caps_by_date(cycle, b)
  require is_peer(cycle, b_as_a, a), is_peer(cycle, a_as_b, b)
  require is_matched(a, b, b_as_a), is_matched(b, a, a_as_b)
  require courses_of(b).all_distinct(course => course.taken_on)
  claim every at, credit in a { counted(credit) == counted(b_as_a[at]) }

  one_is_latest(a, b_as_a, a.size)
  prove every last in 0..a.size { not is_latest_difference(a, b_as_a, last, a.size) } by {
    if is_latest_difference(a, b_as_a, last, a.size) {
      peer_has_more_of_the_latest(cycle, a, b_as_a, last)
      prove every there, credit in b { credit.course.taken_on != a[last].course.taken_on } by {
        if credit.course.taken_on == a[last].course.taken_on {
          prove every later, it in b {
            if comes_before(courses_of(b), there, later) { counted(a_as_b[later]) == counted(it) }
          } by {
            prove it.course.taken_on > credit.course.taken_on
          }

          prove is_latest_difference(b, a_as_b, there, b.size)

          // This says that `a` has more of that course, where the call above said that `b` has.
          peer_has_more_of_the_latest(cycle, b, a_as_b, there)
        }
      }
    }
  }
}

// For each of the model's credits, `matches` has the one of that day from `credits`.
spec fn is_matched(model: [Credit], credits: [Credit], matches: [Credit]) -> Bool {
  matches.size == model.size and every at, wanted in model {
    (any it in credits { it.course.taken_on == wanted.course.taken_on }) and every it in credits {
      it.course.taken_on != wanted.course.taken_on or identical(matches[at], it)
    }
  }
}

spec fn credit_of(credits: [Credit], course: Course) -> Credit {
  credits.first_where(it => it.course.taken_on == course.taken_on)
    else Credit { course, placed: [] }
}

spec fn in_order_of(model: [Credit], credits: [Credit]) -> [Credit] {
  courses_of(model).map(course => credit_of(credits, course))
}

proof fn reordering_keeps_the_rules(cycle: Cycle, model: [Credit], credits: [Credit]) {
  require is_allowed(cycle, credits), only_caps_hold_back(cycle, credits)
  require is_permutation(courses_of(model), courses_of(credits))
  require courses_of(credits).all_distinct(course => course.taken_on)

  spec moved = in_order_of(model, credits)
  claim is_allowed(cycle, moved), only_caps_hold_back(cycle, moved)
  claim courses_of(moved) == courses_of(model), is_matched(model, credits, moved)
  claim unmet(cycle, moved) == unmet(cycle, credits)

  prove every credit in credits { identical(credit_of(credits, credit.course), credit) }
  prove identical(in_order_of(credits, credits), credits)
  permutation_map(courses_of(model), courses_of(credits), course => credit_of(credits, course))
  prove is_permutation(moved, credits)
  permutation_has_same_items(courses_of(model), courses_of(credits))
  permutation_has_same_items(moved, credits)
  prove every format: course.Format { counted_as(moved, format) == counted_as(credits, format) }
  prove every minimum in 0..cycle.minimums.size {
    rulebook.placed_in(moved, minimum) == rulebook.placed_in(credits, minimum)
  }
}

// Of the first `size` courses, this is the last by date that the two count differently.
spec fn is_latest_difference(credits: [Credit], peer: [Credit], last: Int, size: Int) -> Bool {
  counted(peer[last]) != counted(credits[last]) and every later in 0..size {
    not comes_before(courses_of(credits), last, later)
      or counted(peer[later]) == counted(credits[later])
  }
}

proof fn one_is_latest(credits: [Credit], peer: [Credit], size: Int) {
  require 0 <= size <= credits.size, peer.size == credits.size
  claim (every at in 0..size { counted(peer[at]) == counted(credits[at]) })
    or any last in 0..size { is_latest_difference(credits, peer, last, size) }

  if size > 0 { one_is_latest(credits, peer, size - 1) }
}

proof fn peer_has_more_of_the_latest(cycle: Cycle, credits: [Credit], peer: [Credit], last: Int) {
  require fills_caps_by_date(cycle, credits), is_peer(cycle, peer, credits)
  require 0 <= last < credits.size, is_latest_difference(credits, peer, last, credits.size)
  claim counted(peer[last]) > counted(credits[last])
}

// `count` is a way to count the same courses. Among the first `size`, this compares what it has
// under one course's cap with the hours that were taken before that course.
proof fn cap_around(cycle: Cycle, credits: [Credit], count: [Credit], at: Int, size: Int) {
  require is_allowed(cycle, count), courses_of(count) == courses_of(credits)
  require 0 <= at < credits.size, 0 <= size <= credits.size

  spec so_far = rulebook.taken_before(credits, at, size)
    + if at < size { counted(count[at]) } else { 0 }
  spec used = counted_as(count[..size], credits[at].course.format)
  claim if are_earlier_whole(count, at) { so_far <= used }
  claim if are_later_over(count, at) { used <= so_far }

  if size > 0 { cap_around(cycle, credits, count, at, size - 1) }
}

spec fn are_earlier_whole(credits: [Credit], at: Int) -> Bool {
  every earlier, it in credits {
    if is_earlier_under_cap(credits, earlier, at) { counted(it) == it.course.hours.units }
  }
}

spec fn are_later_over(credits: [Credit], at: Int) -> Bool {
  every later, it in credits {
    if is_earlier_under_cap(credits, at, later) { counted(it) == 0 }
  }
}

// Both fill the cap, so where one has less of a course, it has more of another.
proof fn one_has_more(cycle: Cycle, a: [Credit], b: [Credit], at: Int, format: course.Format) {
  require is_allowed(cycle, a), only_caps_hold_back(cycle, a), courses_of(a) == courses_of(b)
  require is_allowed(cycle, b), only_caps_hold_back(cycle, b)
  require 0 <= at < a.size, format == a[at].course.format, counted(a[at]) != counted(b[at])
  claim any other, it in a {
    it.course.format == format and counted(it) > counted(b[other])
  }

  // Their sums under the cap are equal.
  caps.held_back_fills_each_cap(cycle, a)
  caps.held_back_fills_each_cap(cycle, b)
  if every other, it in a {
    it.course.format != format or counted(it) <= counted(b[other])
  } {
    optimality.sum_le_but_one(
      a,
      b,
      it => if it.course.format == format { counted(it) } else { 0 },
      it => if it.course.format == format { counted(it) } else { 0 },
      at,
      -1,
    )
  }
}
