// What a licensing board would check, written as plainly as it can be. None of this runs. The
// claims in the other files say that the code agrees with it.
import time
import ./course { Course, Format }
import ./license { License }
import ./tally { Credit }

pub spec fn is_eligible(license: License, course: Course) -> Bool {
  license.starts_on <= course.taken_on
    and course.taken_on <= license.due_on
    and not course.refused_by.has(license.id)
}

pub spec fn counted(credit: Credit) -> Int { credit.placed.sum() + credit.elective }

pub spec fn counted_as(credits: [Credit], format: Format) -> Int {
  credits.sum(credit => if credit.course.format == format { counted(credit) } else { 0 })
}

pub spec fn taken_as(credits: [Credit], format: Format) -> Int {
  credits.sum(credit => if credit.course.format == format { credit.course.hours.units } else { 0 })
}

pub spec fn placed_in(credits: [Credit], minimum: Int) -> Int {
  credits.sum(credit => credit.placed.get(minimum) else 0)
}

// Each of the course's hours counts at most once, and only under a subject that the course covers.
pub spec fn counts_once(license: License, credit: Credit) -> Bool {
  credit.placed.size == license.minimums.size
    and credit.elective >= 0
    and counted(credit) <= credit.course.hours.units
    and every minimum, hours in credit.placed {
      hours == 0 or (hours > 0 and credit.course.subjects.has(license.minimums[minimum].subject))
    }
}

pub spec fn is_within_caps(license: License, credits: [Credit]) -> Bool {
  every format: Format {
    if license.caps.get(format) is some(cap) { counted_as(credits, format) <= cap.units }
  }
}

// An hour only goes uncounted if its format's cap is full.
pub spec fn only_caps_hold_back(license: License, credits: [Credit]) -> Bool {
  every credit in credits {
    counted(credit) == credit.course.hours.units
      or (license.caps.get(credit.course.format) is some(cap)
        and counted_as(credits, credit.course.format) == cap.units)
  }
}

// Hours beyond a minimum are electives, so a surplus in one subject can't hide a gap in another.
pub spec fn is_allowed(license: License, credits: [Credit]) -> Bool {
  (every credit in credits {
    is_eligible(license, credit.course) and counts_once(license, credit)
  })
    and is_within_caps(license, credits)
    and every at, minimum in license.minimums { placed_in(credits, at) <= minimum.hours.units }
}

pub spec fn missing(license: License, credits: [Credit], minimum: Int) -> Int {
  license.minimums[minimum].hours.units - placed_in(credits, minimum)
}

pub spec fn unmet(license: License, credits: [Credit]) -> Int {
  range_list(0, license.minimums.size).sum(minimum => missing(license, credits, minimum))
}

// The fewest hours that are still needed. An hour toward a minimum also counts toward the total.
// Hours that were carried in count toward the total alone.
pub spec fn shortfall(license: License, credits: [Credit], carried: Int) -> Int {
  max(license.required.units - carried - credits.sum(counted), unmet(license, credits))
}

// The part of the total that's under no minimum. A faulty license's minimums may be more than it.
pub spec fn any_subject(license: License) -> Int {
  max(license.required.units - license.minimums.sum(minimum => minimum.hours.units), 0)
}

// The hours that carry from a cycle that has ended, where so many were counted and so many lacking.
pub spec fn carry(ended: License, total: Int, lacking: Int, next: License) -> Int {
  if lacking == 0
      and time.days_between(ended.due_on, next.starts_on) == 1
      and next.carry_limit is some(limit) {
    min(total - ended.required.units, min(limit.units, any_subject(next)))
  } else {
    0
  }
}

pub spec fn courses_of(credits: [Credit]) -> [Course] { credits.map(credit => credit.course) }

// A rival is another allowed way to count the same courses, or just the first few of them.
pub spec fn is_rival(license: License, rival: [Credit], courses: [Course]) -> Bool {
  is_allowed(license, rival)
    and rival.size <= courses.size
    and courses_of(rival) == courses[..rival.size]
}

// The credits are for just the log's eligible courses, and no rival counts more hours or leaves
// less missing.
pub spec fn is_best(license: License, log: [Course], credits: [Credit]) -> Bool {
  is_allowed(license, credits)
    and courses_of(credits) == log.filter(course => is_eligible(license, course))
    and every rival: List<Credit> {
      if is_rival(license, rival, courses_of(credits)) {
        unmet(license, credits) <= unmet(license, rival)
          and credits.sum(counted) >= rival.sum(counted)
          and every carried: Int {
            shortfall(license, credits, carried) <= shortfall(license, rival, carried)
          }
      }
    }
}

// Of the courses at these two positions, the first was finished earlier, or logged earlier that
// day.
pub spec fn comes_before(courses: [Course], first: Int, second: Int) -> Bool {
  courses[first].taken_on < courses[second].taken_on
    or (courses[first].taken_on == courses[second].taken_on and first < second)
}

// A peer is another allowed way to count the same courses, which fills the caps and as much need.
pub spec fn is_peer(license: License, peer: [Credit], credits: [Credit]) -> Bool {
  is_allowed(license, peer)
    and courses_of(peer) == courses_of(credits)
    and only_caps_hold_back(license, peer)
    and unmet(license, peer) <= unmet(license, credits)
}

// The hours that count are the earliest that will do. A peer can only count less of one course by
// counting more of a later one.
pub spec fn fills_caps_by_date(license: License, credits: [Credit]) -> Bool {
  opaque
  every peer: List<Credit> {
    if is_peer(license, peer, credits) {
      every at, credit in credits {
        counted(peer[at]) >= counted(credit) or any later, other in credits {
          comes_before(courses_of(credits), at, later) and counted(peer[later]) > counted(other)
        }
      }
    }
  }
}

pub spec fn is_earlier_under_cap(credits: [Credit], first: Int, second: Int) -> Bool {
  credits[first].course.format == credits[second].course.format
    and comes_before(courses_of(credits), first, second)
}

// The hours of a course's format that come before it, among the first `size` courses.
pub spec fn taken_before(credits: [Credit], at: Int, size: Int) -> Int {
  range_list(0, size).sum(other => if is_earlier_under_cap(credits, other, at) {
    credits[other].course.hours.units
  } else {
    0
  })
}

// A course counts ahead by as much as its counted hours exceed those that date order would give it.
pub spec fn ahead(license: License, credits: [Credit], at: Int) -> Int {
  course = credits[at].course
  cap = license.caps.get(course.format) else return 0
  by_date = min(course.hours.units, max(cap.units - taken_before(credits, at, credits.size), 0))
  max(counted(credits[at]) - by_date, 0)
}
