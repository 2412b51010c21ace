// What remains for one deadline.
import icons { Icon }
import locale
import time { Date }
import ../rules/history { History }
import ../rules/hours { Hundredths, figure, in_hours }
import ../rules/outlook { Outlook }
import ../rules/pace { Pace }
import ../rules/standing { CapUse, Progress, Standing }
import ../today
import ./wording { cycle_dates, when_to_take }

const days_that_are_soon = 60

// The children are the card's buttons, and its kept cycles.
pub view LicenseCard(history: History, outlook: Outlook, children: view()) {
  (license, standing) = (history.license, history.current())

  <article class="card license" aria-label={license.name}>
    <header>
      <h3>{license.name}</h3>
      <Countdown deadline={license.due_on} outlook={outlook}/>
      <small>{cycle_dates(license.current())}</small>
    </header>
    <p class="remaining">
      match outlook {
        :complete | :ended_complete => <strong class="success">"Complete"</strong>
        :ended_short => <strong class="danger">"{in_hours(standing.shortfall)} short"</strong>
        else => <strong>"{in_hours(standing.shortfall)} to go"</strong>
      }
      <small>"{figure(standing.counted)} of {in_hours(license.required.units)} counted"</small>
    </p>
    <ul>
      for at, progress in standing.rows() key at { <Subject progress={progress}/> }
    </ul>
    <div class="notes">
      if standing.carried > 0 {
        <p class="carried">
          <Icon name={icons.corner_down_right}/>
          "{in_hours(standing.carried)} carried in from the last cycle"
        </p>
      }
      for cap in standing.caps { <Cap use={cap} ahead={standing.ahead_as(cap.format)}/> }
      <OwnPace standing={standing} outlook={outlook}/>
    </div>
    children()
  </article>
}

view Countdown(deadline: Date, outlook: Outlook) {
  days = time.days_between(today.date, deadline)

  <span
    class="badge"
    class.danger={outlook is :ended_short}
    class.warning={outlook.needs_hours() and days <= days_that_are_soon}
  >
    if outlook.has_ended() { "Ended" } else { {time_left(deadline)} }
  </span>
}

fn time_left(deadline: Date) -> Text {
  days = time.days_between(today.date, deadline)
  if days == 0 { return "Due today" }
  if days <= 90 { return "{days.with_noun("day", "days")} left" }
  "{today.date.months_until(deadline)} months left"
}

view Subject(progress: Progress) {
  <li class="subject">
    <span class="name">{progress.subject}</span>
    <small>"{figure(progress.earned())} of {figure(progress.required)}"</small>
    if progress.missing > 0 {
      <b class="warning">"{in_hours(progress.missing)} left"</b>
    } else {
      <b class="success"><Icon name={icons.check}/>"Met"</b>
    }
    <div class="track">
      <div class="fill" style.width="{percent(progress.earned(), progress.required)}%"></div>
    </div>
  </li>
}

fn percent(part: Hundredths, whole: Hundredths) -> Int {
  if whole == 0 { 100 } else { part * 100 / whole }
}

view Cap(use: CapUse, ahead: Hundredths) {
  <p class="cap">
    <Icon name={icons.arrow_up_to_line}/>
    <span>
      "{use.format.label} cap: {figure(use.used)} of {in_hours(use.cap)} used"
      if use.over > 0 { ", " <b>"{in_hours(use.over)} not counted"</b> }
      if ahead > 0 { ", " <b>"{in_hours(ahead)} counted out of date order"</b> }
    </span>
  </p>
}

view OwnPace(standing: Standing, outlook: Outlook) {
  match outlook {
    :planned(own, _) => <p class="pace">
      <Icon name={icons.footprints}/>"By itself, {describe(own, standing)}"
    </p>
    :waiting(free) => <p class="pace">
      <Icon name={icons.footprints}/>{when_to_take(standing.shortfall, free)}
    </p>
    :no_free_day => <p class="pace danger">
      <Icon name={icons.triangle_alert}/>"No free month before the deadline"
    </p>
    :complete | :ended_complete | :ended_short => {}
  }
}

fn describe(own: Pace, standing: Standing) -> Text {
  if own.months == 0 {
    deadline = locale.date(standing.cycle.due_on, :month_and_day)
    return "{in_hours(standing.shortfall)} by {deadline}"
  }

  whole = "{in_hours(own.monthly)} a month for {own.months.with_noun("free month", "free months")}"
  if own.days == 0 { whole } else { "{whole} and {own.days.with_noun("day", "days")}" }
}
