part of plan

// Nothing was taken away, and nothing was added that this license doesn't need.
spec fn only_adds_for(before: [Month], after: [Month], standing: Standing) -> Bool {
  only_adds_when_free(before, after) and every at, month in before {
    (after[at].planned == month.planned or needs_hours(standing, month)) and every subject: Text {
      after[at].hours_on(subject) == month.hours_on(subject)
        or (after[at].hours_on(subject) > month.hours_on(subject)
          and needs_subject(standing, month, subject))
    }
  }
}

spec fn gap_in(subjects: [Progress], subject: Text) -> Int {
  subjects.sum(it => if it.subject == subject { it.missing } else { 0 })
}

spec fn are_unreserved_gaps(gaps: [Int], months: [Month], standing: Standing) -> Bool {
  gaps.size == standing.subjects.size and every at, it in standing.subjects {
    gaps[at] == max(it.missing - reserved_on(months, standing.license, it.subject), 0)
  }
}

spec fn has_same_hours(before: [Month], after: [Month]) -> Bool {
  only_adds_when_free(before, after)
    and every at, month in before { after[at].planned == month.planned }
}

spec fn has_room(months: [Month], license: License, hours: Int) -> Bool {
  reserved_in(months, license) + hours <= planned_in(months, license)
}

// Each of these subjects has what it lacks, and none was given more.
spec fn fills(before: [Month], after: [Month], license: License, subjects: [Progress]) -> Bool {
  (every it in subjects { reserved_on(after, license, it.subject) >= it.missing })
    and every subject: Text {
      had = reserved_on(before, license, subject)
      had <= reserved_on(after, license, subject) <= max(had, gap_in(subjects, subject))
    }
}

spec fn only_reserves(before: [Month], after: [Month], license: License, subject: Text) -> Bool {
  has_same_hours(before, after) and every at, month in before {
    every other: Text {
      if other == subject and month.is_free_for(license) {
        after[at].hours_on(other) >= month.hours_on(other)
      } else {
        after[at].hours_on(other) == month.hours_on(other)
      }
    }
  }
}

spec fn has_reserved(
  before: [Month],
  after: [Month],
  license: License,
  subject: Text,
  hours: Int,
) -> Bool {
  reserved_in(after, license) == reserved_in(before, license) + hours and every other: Text {
    reserved_on(after, license, other)
      == reserved_on(before, license, other) + if other == subject { hours } else { 0 }
  }
}

spec fn room_in(month: Month, license: License) -> Int {
  if month.is_free_for(license) { month.planned - month.earmarks.values().sum() } else { 0 }
}

proof fn room_is_by_month(months: [Month], license: License) {
  claim months.sum(it => room_in(it, license))
    == planned_in(months, license) - reserved_in(months, license)
}

proof fn within_planned(months: [Month], license: License) {
  claim 0 <= reserved_in(months, license) <= planned_in(months, license)
  claim every subject: Text { reserved_on(months, license, subject) >= 0 }
}

proof fn after_spreading(before: [Month], after: [Month], license: License) {
  require only_spreads(before, after, license)
  claim has_free_month(after, license) == has_free_month(before, license)
  claim reserved_in(after, license) == reserved_in(before, license)
  claim every subject: Text {
    reserved_on(after, license, subject) == reserved_on(before, license, subject)
  }

  claim all_planned(after) - planned_in(after, license)
    == all_planned(before) - planned_in(before, license)

  prove after.sum(it => if it.is_free_for(license) { 0 } else { it.planned })
    == before.sum(it => if it.is_free_for(license) { 0 } else { it.planned })
}

proof fn same_hours(before: [Month], after: [Month], license: License) {
  require has_same_hours(before, after)
  claim planned_in(after, license) == planned_in(before, license),
    all_planned(after) == all_planned(before)
}

proof fn gaps_within_shortfall(gaps: [Int], months: [Month], standing: Standing) {
  require are_unreserved_gaps(gaps, months, standing)
  claim 0 <= gaps.sum() <= standing.shortfall

  within_planned(months, standing.license)
  prove every at, it in standing.subjects { 0 <= gaps[at] <= it.missing }
  prove gaps.sum() <= standing.subjects.sum(it => it.missing)
}

proof fn fills_one_more(
  first: [Month],
  before: [Month],
  after: [Month],
  standing: Standing,
  at: Int,
) {
  require 0 <= at < standing.subjects.size
  require fills(first, before, standing.license, standing.subjects[..at])
  require has_reserved(
    before,
    after,
    standing.license,
    standing.subjects[at].subject,
    max(
      standing.subjects[at].missing
        - reserved_on(first, standing.license, standing.subjects[at].subject),
      0,
    ),
  )
  claim fills(first, after, standing.license, standing.subjects[..at + 1])

  within_planned(first, standing.license)
  prove every it in standing.subjects { it.missing >= 0 }
}

proof fn still_covered(before: [Month], after: [Month], added: Standing, done: Standing) {
  require only_adds_for(before, after, added), is_covered(before, done)
  claim is_covered(after, done)

  prove has_free_month(after, done.license) == has_free_month(before, done.license)
}
