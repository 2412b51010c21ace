// Says how many hours to take in each month, and which of them have to be on a certain subject.
// A planned hour serves every license whose cycle it falls in, as a logged one does, so the plan is
// usually far less than the sum of their shortfalls.
import time { Date }
import ./hours { Hundredths }
import ./license { Cycle, License }
import ./logbook { Logbook }
import ./pace { Month, has_free_month, only_adds_when_free, only_spreads, planned_in }
import ./planbook {
  all_planned, is_all_needed, is_covered, needs_hours, needs_subject, reserved_in, reserved_on,
}
import ./standing { Progress, Standing }

part proofs/plan

pub data Plan { months: List<Month> }

// Pass the standings of the logbook's current cycles, which the page has already worked out.
pub fn Plan.for_log(book: Logbook, today: Date, standings: [Standing]) -> Plan {
  claim pace.lists_each_month(
    result.months,
    today,
    last_deadline(book.licenses, today),
    book.busy_months,
  )
  claim every month in result.months { month.logged == pace.logged_in(month, book.courses) }

  // She's never asked for hours in a month that she chose as busy.
  claim every month in result.months {
    if book.busy_months.has(month.opens_on.month) { month.planned == 0 }
  }

  claim every standing in standings { is_covered(result.months, standing) }
  claim is_all_needed(result.months, standings)
  claim all_planned(result.months) <= standings.sum(standing => standing.shortfall)

  Plan(
    pace.calendar(today, last_deadline(book.licenses, today), book.busy_months, book.courses),
    standings,
  )
}

// It's today if there are no licenses.
fn last_deadline(licenses: [License], today: Date) -> Date {
  claim every license in licenses { license.due_on <= result }
  claim if licenses.is_empty() {
    result == today
  } else {
    any license in licenses { license.due_on == result }
  }

  licenses.map(license => license.due_on).max() else today
}

// Pass the standings with the nearest deadline first, so that each builds on the hours that the
// more urgent ones need anyway.
pub fn Plan.new(calendar: [Month], standings: [Standing]) -> Plan {
  claim only_adds_when_free(calendar, result.months)
  claim every standing in standings { is_covered(result.months, standing) }
  claim if is_all_needed(calendar, standings) { is_all_needed(result.months, standings) }
  claim all_planned(result.months) <= all_planned(calendar) + standings.sum(it => it.shortfall)

  var months: List<Month> = calendar
  for at, standing in standings {
    invariant every done in standings[..at] { is_covered(months, done) }
    invariant if is_all_needed(calendar, standings) { is_all_needed(months, standings) }
    invariant all_planned(months) <= all_planned(calendar) + standings[..at].sum(it => it.shortfall)

    spec before = months
    cover(edit months, standing)
    prove every done in standings[..at] { is_covered(months, done) } by {
      still_covered(before, months, standing, done)
    }
  }

  Plan { months }
}

pub fn Plan.total(self) -> Hundredths {
  claim result == all_planned(@months)

  @months.sum(month => month.planned)
}

// Adds what one cycle needs beyond the hours that are already planned in its months.
fn cover(edit months: List<Month>, standing: Standing) {
  claim only_adds_for(old months, months, standing), is_covered(months, standing)
  claim all_planned(months) <= all_planned(old months) + standing.shortfall

  // It adds no more than it must. With any less, its months would miss its shortfall, or have no
  // room for their subjects.
  claim planned_in(months, standing.cycle) <= max(
    planned_in(old months, standing.cycle),
    max(standing.shortfall, reserved_in(months, standing.cycle)),
  )
  claim every subject: Text {
    reserved_on(months, standing.cycle, subject)
      <= max(reserved_on(old months, standing.cycle, subject), gap_in(standing.subjects, subject))
  }

  cycle = standing.cycle
  if not months.any(month => month.is_free_for(cycle)) { return }
  wanted = unreserved_gaps(months, standing)
  reserved = months.sum(it => if it.is_free_for(cycle) { it.earmarks.values().sum() } else { 0 })
  prove reserved == reserved_in(months, cycle)
  proof within_planned(months, cycle)
  pace.spread(edit months, cycle, max(standing.shortfall, reserved + wanted.sum()))
  proof after_spreading(old months, months, cycle)
  spec spread = months
  prove only_adds_for(old months, months, standing)
  reserve_each(edit months, standing, wanted)
  proof same_hours(spread, months, cycle)
}

// What each of the cycle's minimums lacks, beyond the hours already set aside in its months.
fn unreserved_gaps(months: [Month], standing: Standing) -> List<Hundredths> {
  claim are_unreserved_gaps(result, months, standing), 0 <= result.sum() <= standing.shortfall

  gaps = standing.subjects.map(
    it => max(it.missing - reserved_for(months, standing.cycle, it.subject), 0)
  )
  proof gaps_within_shortfall(gaps, months, standing)
  gaps
}

fn reserved_for(months: [Month], cycle: Cycle, subject: Text) -> Hundredths {
  claim result == reserved_on(months, cycle, subject)

  months.sum(month => if month.is_free_for(cycle) { month.hours_on(subject) } else { 0 })
}

fn reserve_each(edit months: List<Month>, standing: Standing, wanted: [Hundredths]) {
  proved require are_unreserved_gaps(wanted, months, standing)
  proved require has_room(months, standing.cycle, wanted.sum())
  claim has_same_hours(old months, months), only_adds_for(old months, months, standing)
  claim reserved_in(months, standing.cycle)
    == reserved_in(old months, standing.cycle) + wanted.sum()
  claim fills(old months, months, standing.cycle, standing.subjects)

  cycle = standing.cycle
  for at, progress in standing.subjects {
    invariant has_same_hours(old months, months), only_adds_for(old months, months, standing)
    invariant reserved_in(months, cycle) == reserved_in(old months, cycle) + wanted[..at].sum()

    // The subjects so far have what they lack, and no more.
    invariant fills(old months, months, cycle, standing.subjects[..at])

    proof within_planned(old months, cycle)
    prove wanted[..at].sum() + wanted[at] <= wanted.sum()
    spec before = months
    reserve(edit months, cycle, progress.subject, wanted[at])
    proof fills_one_more(old months, before, months, standing, at)
  }
}

// Subjects go in the earliest months, since a course on one is harder to find at the last minute.
fn reserve(edit months: List<Month>, cycle: Cycle, subject: Text, hours: Hundredths) {
  proved require hours >= 0, has_room(months, cycle, hours)
  claim only_reserves(old months, months, cycle, subject)
  claim has_reserved(old months, months, cycle, subject, hours)
  claim if hours == 0 { identical(months, old months) }

  var left = hours
  proof room_is_by_month(months, cycle)
  for at in 0..months.size {
    invariant only_reserves(old months, months, cycle, subject)
    invariant has_reserved(old months, months, cycle, subject, hours - left)
    invariant every later in at..months.size { identical(months[later], (old months)[later]) }
    invariant left == max(hours - (old months)[..at].sum(it => room_in(it, cycle)), 0)

    portion = min(left, months[at].on_anything())
    if portion > 0 and months[at].is_free_for(cycle) {
      months[at].set_aside(subject, portion)
      left -= portion
    }
  }
}
