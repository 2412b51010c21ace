// How a license's current cycle is going. Its card and the summary both go by this.
import time { Date }
import ./free_days { FreeDays, free_days }
import ./pace { Month, Pace, has_free_month }
import ./standing { Standing }

pub type Outlook =
  | ended_complete
  | ended_short
  | complete
  | planned(Pace, FreeDays)
  // Its only free days are in the month that it starts in, which isn't planned until it has.
  | waiting(FreeDays)
  | no_free_day

pub fn Outlook.new(standing: Standing, months: [Month], today: Date) -> Outlook {
  claim result.has_ended() == (standing.cycle.due_on < today)
  claim (result is :complete | :ended_complete) == (standing.shortfall == 0)
  claim (result is :planned(_, _))
    == (result.needs_hours() and has_free_month(months, standing.cycle))

  is_short = standing.shortfall > 0
  if standing.cycle.due_on < today {
    return if is_short { :ended_short } else { :ended_complete }
  }

  if not is_short { return :complete }
  free = free_days(months, standing.cycle) else return :no_free_day
  :planned(pace.pace_alone(months, standing) else return :waiting(free), free)
}

pub fn Outlook.has_ended(self) -> Bool { self is :ended_complete | :ended_short }

// Whether it's short, and its deadline is still to come.
pub fn Outlook.needs_hours(self) -> Bool { self is :planned(_, _) | :waiting(_) | :no_free_day }
