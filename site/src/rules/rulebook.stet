// What a licensing board would check, written as plainly as it can be. None of this runs. The
// claims in the other files say that the code agrees with it.
import time
import ./course { Course, Format }
import ./license { Cycle, License }
import ./tally { Credit }

pub spec fn is_in(cycle: Cycle, course: Course) -> Bool {
  cycle.starts_on <= course.taken_on and course.taken_on <= cycle.due_on
}

// The courses that she hasn't unticked for a license. Each of its cycles is given these as its log.
pub spec fn accepted_by(license: License, log: [Course]) -> [Course] {
  log.filter(course => not course.refused_by.has(license.id))
}

pub spec fn counted(credit: Credit) -> Int { credit.placed.sum() + credit.elective }

pub spec fn counted_as(credits: [Credit], format: Format) -> Int {
  credits.sum(credit => if credit.course.format == format { counted(credit) } else { 0 })
}

pub spec fn taken_as(credits: [Credit], format: Format) -> Int {
  credits.sum(credit => if credit.course.format == format { credit.course.hours.units } else { 0 })
}

pub spec fn placed_in(credits: [Credit], minimum: Int) -> Int {
  credits.sum(credit => credit.placed.get(minimum) else 0)
}

// Each of the course's hours counts at most once, and only under a subject that the course covers.
pub spec fn counts_once(cycle: Cycle, credit: Credit) -> Bool {
  credit.placed.size == cycle.minimums.size
    and credit.elective >= 0
    and counted(credit) <= credit.course.hours.units
    and every minimum, hours in credit.placed {
      hours == 0 or (hours > 0 and credit.course.subjects.has(cycle.minimums[minimum].subject))
    }
}

pub spec fn is_within_caps(cycle: Cycle, credits: [Credit]) -> Bool {
  every format: Format {
    if cycle.caps.get(format) is some(cap) { counted_as(credits, format) <= cap.units }
  }
}

// An hour only goes uncounted if its format's cap is full.
pub spec fn only_caps_hold_back(cycle: Cycle, credits: [Credit]) -> Bool {
  every credit in credits {
    counted(credit) == credit.course.hours.units
      or (cycle.caps.get(credit.course.format) is some(cap)
        and counted_as(credits, credit.course.format) == cap.units)
  }
}

// Hours beyond a minimum are electives, so a surplus in one subject can't hide a gap in another.
pub spec fn is_allowed(cycle: Cycle, credits: [Credit]) -> Bool {
  (every credit in credits { is_in(cycle, credit.course) and counts_once(cycle, credit) })
    and is_within_caps(cycle, credits)
    and every at, minimum in cycle.minimums { placed_in(credits, at) <= minimum.hours.units }
}

pub spec fn missing(cycle: Cycle, credits: [Credit], minimum: Int) -> Int {
  cycle.minimums[minimum].hours.units - placed_in(credits, minimum)
}

pub spec fn unmet(cycle: Cycle, credits: [Credit]) -> Int {
  range_list(0, cycle.minimums.size).sum(minimum => missing(cycle, credits, minimum))
}

// The fewest hours that are still needed. An hour toward a minimum also counts toward the total.
// Hours that were carried in count toward the total alone.
pub spec fn shortfall(cycle: Cycle, credits: [Credit], carried: Int) -> Int {
  max(cycle.required.units - carried - credits.sum(counted), unmet(cycle, credits))
}

// The part of the total that's under no minimum. A faulty cycle's minimums may be more than it.
pub spec fn any_subject(cycle: Cycle) -> Int {
  max(cycle.required.units - cycle.minimums.sum(minimum => minimum.hours.units), 0)
}

// The hours that carry from a cycle that has ended, where so many were counted and so many lacking.
pub spec fn carry(ended: Cycle, total: Int, lacking: Int, next: Cycle) -> Int {
  if lacking == 0
      and time.days_between(ended.due_on, next.starts_on) == 1
      and next.carry_limit is some(limit) {
    min(total - ended.required.units, min(limit.units, any_subject(next)))
  } else {
    0
  }
}

pub spec fn courses_of(credits: [Credit]) -> [Course] { credits.map(credit => credit.course) }

// A rival is another allowed way to count the same courses, or just the first few of them.
pub spec fn is_rival(cycle: Cycle, rival: [Credit], courses: [Course]) -> Bool {
  is_allowed(cycle, rival)
    and rival.size <= courses.size
    and courses_of(rival) == courses[..rival.size]
}

// The credits are for just the log's courses in the cycle, and no rival counts more hours or leaves
// less missing.
pub spec fn is_best(cycle: Cycle, log: [Course], credits: [Credit]) -> Bool {
  is_allowed(cycle, credits)
    and courses_of(credits) == log.filter(course => is_in(cycle, course))
    and every rival: List<Credit> {
      if is_rival(cycle, rival, courses_of(credits)) {
        unmet(cycle, credits) <= unmet(cycle, rival)
          and credits.sum(counted) >= rival.sum(counted)
          and every carried: Int {
            shortfall(cycle, credits, carried) <= shortfall(cycle, rival, carried)
          }
      }
    }
}

// Of the courses at these two positions, the first was finished earlier, or logged earlier that
// day.
pub spec fn comes_before(courses: [Course], first: Int, second: Int) -> Bool {
  courses[first].taken_on < courses[second].taken_on
    or (courses[first].taken_on == courses[second].taken_on and first < second)
}

// A peer is another allowed way to count the same courses, which fills the caps and as much need.
pub spec fn is_peer(cycle: Cycle, peer: [Credit], credits: [Credit]) -> Bool {
  is_allowed(cycle, peer)
    and courses_of(peer) == courses_of(credits)
    and only_caps_hold_back(cycle, peer)
    and unmet(cycle, peer) <= unmet(cycle, credits)
}

// The hours that count are the earliest that will do. A peer can only count less of one course by
// counting more of a later one.
pub spec fn fills_caps_by_date(cycle: Cycle, credits: [Credit]) -> Bool {
  opaque
  every peer: List<Credit> {
    if is_peer(cycle, peer, credits) {
      every at, credit in credits {
        counted(peer[at]) >= counted(credit) or any later, other in credits {
          comes_before(courses_of(credits), at, later) and counted(peer[later]) > counted(other)
        }
      }
    }
  }
}

pub spec fn is_earlier_under_cap(credits: [Credit], first: Int, second: Int) -> Bool {
  credits[first].course.format == credits[second].course.format
    and comes_before(courses_of(credits), first, second)
}

// The hours of a course's format that come before it, among the first `size` courses.
pub spec fn taken_before(credits: [Credit], at: Int, size: Int) -> Int {
  range_list(0, size).sum(other => if is_earlier_under_cap(credits, other, at) {
    credits[other].course.hours.units
  } else {
    0
  })
}

// A course counts ahead by as much as its counted hours exceed those that date order would give it.
pub spec fn ahead(cycle: Cycle, credits: [Credit], at: Int) -> Int {
  course = credits[at].course
  cap = cycle.caps.get(course.format) else return 0
  by_date = min(course.hours.units, max(cap.units - taken_before(credits, at, credits.size), 0))
  max(counted(credits[at]) - by_date, 0)
}
