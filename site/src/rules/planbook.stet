// What a plan has to do, written as plainly as it can be. None of this runs.
import ./license { Cycle }
import ./pace { Month, has_free_month, planned_in }
import ./standing { Standing }

// The hours that the cycle's free months have set aside for one subject, and for any.
pub spec fn reserved_on(months: [Month], cycle: Cycle, subject: Text) -> Int {
  months.sum(month => if month.is_free_for(cycle) { month.hours_on(subject) } else { 0 })
}

pub spec fn reserved_in(months: [Month], cycle: Cycle) -> Int {
  months.sum(month => if month.is_free_for(cycle) { month.earmarks.values().sum() } else { 0 })
}

pub spec fn all_planned(months: [Month]) -> Int { months.sum(month => month.planned) }

// The cycle's free months, if it has any, hold its shortfall and each subject that it lacks.
pub spec fn is_covered(months: [Month], standing: Standing) -> Bool {
  if has_free_month(months, standing.cycle) {
    planned_in(months, standing.cycle) >= standing.shortfall and every it in standing.subjects {
      reserved_on(months, standing.cycle, it.subject) >= it.missing
    }
  }
}

pub spec fn needs_hours(standing: Standing, month: Month) -> Bool {
  month.is_free_for(standing.cycle) and standing.shortfall > 0
}

pub spec fn needs_subject(standing: Standing, month: Month, subject: Text) -> Bool {
  month.is_free_for(standing.cycle)
    and any it in standing.subjects { it.subject == subject and it.missing > 0 }
}

// Each hour and each subject is in a month where some cycle that lacks it would count it.
pub spec fn is_all_needed(months: [Month], standings: [Standing]) -> Bool {
  every month in months {
    (month.planned == 0 or any it in standings { needs_hours(it, month) }) and every subject: Text {
      month.hours_on(subject) == 0 or any it in standings { needs_subject(it, month, subject) }
    }
  }
}
