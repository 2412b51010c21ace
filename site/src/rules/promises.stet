// The specification's rules, stated of the standings that the page shows.
import ./course { Course }
import ./license { License }
import ./rulebook { counts_once, courses_of, is_eligible, is_rival, is_within_caps, unmet }
import ./standing { Standing }
import ./tally { Credit }

// Each license is given the whole log, so an hour can serve several of them.
pub proof fn an_hour_serves_one_subject(license: License, log: [Course]) {
  claim if Standing(license, log) returns standing {
    courses_of(standing.credits) == log.filter(course => is_eligible(license, course))
      and every credit in standing.credits { counts_once(license, credit) }
  }
}

pub proof fn hours_beyond_a_cap_never_count(license: License, log: [Course]) {
  claim if Standing(license, log) returns standing { is_within_caps(license, standing.credits) }
}

pub proof fn logging_never_grows_a_shortfall(license: License, log: [Course], longer: [Course]) {
  require log.size <= longer.size, longer[..log.size] == log
  claim if Standing(license, log) returns before {
    if Standing(license, longer) returns after { after.shortfall <= before.shortfall }
  }

  prove longer == log + longer[log.size..]

  // The old tally is one of the rivals that the new one is at least as good as.
  prove if Standing(license, log) returns before {
    if Standing(license, longer) returns after {
      is_rival(license, before.credits, courses_of(after.credits))
    }
  }
}

// The harm to avoid is false comfort. However the hours are placed, she's never told that she needs
// less than a requirement asks beyond the courses that she really took for it.
pub proof fn no_false_comfort(license: License, log: [Course]) {
  spec taken = log.filter(course => is_eligible(license, course))
  claim if Standing(license, log) returns standing { is_honest(license, taken, standing.shortfall) }

  prove every credits: List<Credit> {
    if rulebook.is_allowed(license, credits) {
      is_honest(license, courses_of(credits), rulebook.shortfall(license, credits))
    }
  } by {
    allowed_is_honest(license, credits)
  }
}

spec fn is_honest(license: License, taken: [Course], shortfall: Int) -> Bool {
  shortfall >= license.required.units - taken.sum(course => course.hours.units)
    and every minimum in license.minimums {
      shortfall >= minimum.hours.units - taken.sum(course => hours_on(course, minimum.subject))
    }
}

spec fn hours_on(course: Course, subject: Str) -> Int {
  if course.subjects.has(subject) { course.hours.units } else { 0 }
}

proof fn allowed_is_honest(license: License, credits: [Credit]) {
  require rulebook.is_allowed(license, credits)
  claim is_honest(license, courses_of(credits), rulebook.shortfall(license, credits))

  prove every at, minimum in license.minimums {
    unmet(license, credits)
      >= minimum.hours.units - credits.sum(it => hours_on(it.course, minimum.subject))
  } by {
    prove rulebook.placed_in(credits, at) <= credits.sum(it => hours_on(it.course, minimum.subject))
  }
}
