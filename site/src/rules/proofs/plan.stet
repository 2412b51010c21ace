part of plan

// Nothing was taken away, and nothing was added that this cycle doesn't need.
spec fn only_adds_for(before: [Month], after: [Month], standing: Standing) -> Bool {
  only_adds_when_free(before, after) and every at, month in before {
    (after[at].planned == month.planned or needs_hours(standing, month)) and every subject: Text {
      after[at].hours_on(subject) == month.hours_on(subject)
        or (after[at].hours_on(subject) > month.hours_on(subject)
          and needs_subject(standing, month, subject))
    }
  }
}

spec fn gap_in(subjects: [Progress], subject: Text) -> Int {
  subjects.sum(it => if it.subject == subject { it.missing } else { 0 })
}

spec fn are_unreserved_gaps(gaps: [Int], months: [Month], standing: Standing) -> Bool {
  gaps.size == standing.subjects.size and every at, it in standing.subjects {
    gaps[at] == max(it.missing - reserved_on(months, standing.cycle, it.subject), 0)
  }
}

spec fn has_same_hours(before: [Month], after: [Month]) -> Bool {
  only_adds_when_free(before, after)
    and every at, month in before { after[at].planned == month.planned }
}

spec fn has_room(months: [Month], cycle: Cycle, hours: Int) -> Bool {
  reserved_in(months, cycle) + hours <= planned_in(months, cycle)
}

// Each of these subjects has what it lacks, and none was given more.
spec fn fills(before: [Month], after: [Month], cycle: Cycle, subjects: [Progress]) -> Bool {
  (every it in subjects { reserved_on(after, cycle, it.subject) >= it.missing })
    and every subject: Text {
      had = reserved_on(before, cycle, subject)
      had <= reserved_on(after, cycle, subject) <= max(had, gap_in(subjects, subject))
    }
}

spec fn only_reserves(before: [Month], after: [Month], cycle: Cycle, subject: Text) -> Bool {
  has_same_hours(before, after) and every at, month in before {
    every other: Text {
      if other == subject and month.is_free_for(cycle) {
        after[at].hours_on(other) >= month.hours_on(other)
      } else {
        after[at].hours_on(other) == month.hours_on(other)
      }
    }
  }
}

spec fn has_reserved(
  before: [Month],
  after: [Month],
  cycle: Cycle,
  subject: Text,
  hours: Int,
) -> Bool {
  reserved_in(after, cycle) == reserved_in(before, cycle) + hours and every other: Text {
    reserved_on(after, cycle, other)
      == reserved_on(before, cycle, other) + if other == subject { hours } else { 0 }
  }
}

spec fn room_in(month: Month, cycle: Cycle) -> Int {
  if month.is_free_for(cycle) { month.planned - month.earmarks.values().sum() } else { 0 }
}

proof fn room_is_by_month(months: [Month], cycle: Cycle) {
  claim months.sum(it => room_in(it, cycle))
    == planned_in(months, cycle) - reserved_in(months, cycle)
}

proof fn within_planned(months: [Month], cycle: Cycle) {
  claim 0 <= reserved_in(months, cycle) <= planned_in(months, cycle)
  claim every subject: Text { reserved_on(months, cycle, subject) >= 0 }
}

proof fn after_spreading(before: [Month], after: [Month], cycle: Cycle) {
  require only_spreads(before, after, cycle)
  claim has_free_month(after, cycle) == has_free_month(before, cycle)
  claim reserved_in(after, cycle) == reserved_in(before, cycle)
  claim every subject: Text {
    reserved_on(after, cycle, subject) == reserved_on(before, cycle, subject)
  }

  claim all_planned(after) - planned_in(after, cycle)
    == all_planned(before) - planned_in(before, cycle)

  prove after.sum(it => if it.is_free_for(cycle) { 0 } else { it.planned })
    == before.sum(it => if it.is_free_for(cycle) { 0 } else { it.planned })
}

proof fn same_hours(before: [Month], after: [Month], cycle: Cycle) {
  require has_same_hours(before, after)
  claim planned_in(after, cycle) == planned_in(before, cycle),
    all_planned(after) == all_planned(before)
}

proof fn gaps_within_shortfall(gaps: [Int], months: [Month], standing: Standing) {
  require are_unreserved_gaps(gaps, months, standing)
  claim 0 <= gaps.sum() <= standing.shortfall

  within_planned(months, standing.cycle)
  prove every at, it in standing.subjects { 0 <= gaps[at] <= it.missing }
  prove gaps.sum() <= standing.subjects.sum(it => it.missing)
}

proof fn fills_one_more(
  first: [Month],
  before: [Month],
  after: [Month],
  standing: Standing,
  at: Int,
) {
  require 0 <= at < standing.subjects.size
  require fills(first, before, standing.cycle, standing.subjects[..at])
  require has_reserved(
    before,
    after,
    standing.cycle,
    standing.subjects[at].subject,
    max(
      standing.subjects[at].missing
        - reserved_on(first, standing.cycle, standing.subjects[at].subject),
      0,
    ),
  )
  claim fills(first, after, standing.cycle, standing.subjects[..at + 1])

  within_planned(first, standing.cycle)
  prove every it in standing.subjects { it.missing >= 0 }
}

proof fn still_covered(before: [Month], after: [Month], added: Standing, done: Standing) {
  require only_adds_for(before, after, added), is_covered(before, done)
  claim is_covered(after, done)

  prove has_free_month(after, done.cycle) == has_free_month(before, done.cycle)
}
