// What remains for one deadline.
import icons { Icon }
import locale
import time { Date }
import ../rules/free_days { FreeDays, free_days }
import ../rules/hours { Hundredths, figure, in_hours }
import ../rules/pace { Month, Pace }
import ../rules/standing { CapUse, Progress, Standing }
import ../today
import ./wording { cycle_dates }

const days_that_are_soon = 60

// The children are the card's buttons, and its kept cycles.
pub view LicenseCard(standing: Standing, months: [Month], children: view()) {
  license = standing.license

  <article class="card license" aria-label={license.name}>
    <header>
      <h3>{license.name}</h3>
      <Countdown standing={standing}/>
      <small>{cycle_dates(license.current())}</small>
    </header>
    <p class="remaining">
      if standing.shortfall == 0 {
        <strong class="success">"Complete"</strong>
      } else if license.due_on < today.date {
        <strong class="danger">"{in_hours(standing.shortfall)} short"</strong>
      } else {
        <strong>"{in_hours(standing.shortfall)} to go"</strong>
      }
      <small>"{figure(standing.counted)} of {in_hours(license.required.units)} counted"</small>
    </p>
    <ul>
      for at, progress in standing.rows() key at { <Subject progress={progress}/> }
    </ul>
    <div class="notes">
      if standing.carried > 0 {
        <p class="carried">
          <Icon name={icons.corner_down_right}/>
          "{in_hours(standing.carried)} carried in from the last cycle"
        </p>
      }
      for cap in standing.caps { <Cap use={cap} ahead={standing.ahead_as(cap.format)}/> }
      if standing.shortfall > 0 and today.date <= license.due_on {
        <OwnPace standing={standing} months={months}/>
      }
    </div>
    children()
  </article>
}

view Countdown(standing: Standing) {
  days = time.days_between(today.date, standing.license.due_on)
  is_short = standing.shortfall > 0

  <span
    class="badge"
    class.danger={is_short and days < 0}
    class.warning={is_short and 0 <= days <= days_that_are_soon}
  >
    {time_left(standing.license.due_on)}
  </span>
}

fn time_left(deadline: Date) -> Text {
  days = time.days_between(today.date, deadline)
  if days < 0 { return "Ended" }
  if days == 0 { return "Due today" }
  if days <= 90 { return "{days.with_noun("day", "days")} left" }
  "{today.date.months_until(deadline)} months left"
}

view Subject(progress: Progress) {
  <li class="subject">
    <span class="name">{progress.subject}</span>
    <small>"{figure(progress.earned())} of {figure(progress.required)}"</small>
    if progress.missing > 0 {
      <b class="warning">"{in_hours(progress.missing)} left"</b>
    } else {
      <b class="success"><Icon name={icons.check}/>"Met"</b>
    }
    <div class="track">
      <div class="fill" style.width="{percent(progress.earned(), progress.required)}%"></div>
    </div>
  </li>
}

fn percent(part: Hundredths, whole: Hundredths) -> Int {
  if whole == 0 { 100 } else { part * 100 / whole }
}

view Cap(use: CapUse, ahead: Hundredths) {
  <p class="cap">
    <Icon name={icons.arrow_up_to_line}/>
    <span>
      "{use.format.label} cap: {figure(use.used)} of {in_hours(use.cap)} used"
      if use.over > 0 { ", " <b>"{in_hours(use.over)} not counted"</b> }
      if ahead > 0 { ", " <b>"{in_hours(ahead)} counted out of date order"</b> }
    </span>
  </p>
}

view OwnPace(standing: Standing, months: [Month]) {
  if pace.pace_alone(months, standing) is some(own) {
    <p class="pace">
      <Icon name={icons.footprints}/>
      "By itself, {describe(own, standing)}"
    </p>
  } else if free_days(months, standing.license) is some(free) {
    <p class="pace"><Icon name={icons.footprints}/>{when_to_take(standing, free)}</p>
  } else {
    <p class="pace danger">
      <Icon name={icons.triangle_alert}/>"No free month before the deadline"
    </p>
  }
}

fn describe(own: Pace, standing: Standing) -> Text {
  if own.months == 0 {
    deadline = locale.date(standing.license.due_on, :month_and_day)
    return "{in_hours(standing.shortfall)} by {deadline}"
  }

  whole = "{in_hours(own.monthly)} a month for {own.months.with_noun("free month", "free months")}"
  if own.days == 0 { whole } else { "{whole} and {own.days.with_noun("day", "days")}" }
}

// For a license that isn't in the plan yet, whose free days are all in one month.
pub fn when_to_take(standing: Standing, free: FreeDays) -> Text {
  first = locale.date(free.first, :month_and_day)
  last =
    locale.date(free.last, if free.last.year == today.date.year { :month_and_day } else { :medium })
  "Take {in_hours(standing.shortfall)} from {first} to {last}"
}
