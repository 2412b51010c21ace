// The top of the page: what's next, a few totals, and whatever the plan can't fix.
import locale
import ../rules/free_days { free_days, full_day }
import ../rules/hours { in_hours }
import ../rules/pace
import ../rules/standing { Standing }
import ../state
import ../today
import ./license_card { when_to_take }

live running = state.standings.filter(standing => standing.license.due_on >= today.date)
live unfinished = @running.filter(standing => standing.shortfall > 0)

fn is_planned(standing: Standing) -> Bool {
  pace.pace_alone(state.plan.months, standing) is not none
}

pub view Summary() {
  <section class="stack">
    <div class="summary">
      <h1>
        if @unfinished.first() is some(next) {
          "{next.license.name} needs " <em>"{in_hours(next.shortfall)} more"</em>
          " by {locale.date(next.license.due_on, :long)}."
        } else if @running.is_empty() {
          "No cycle is under way."
        } else {
          "You have the hours for every coming deadline."
        }
      </h1>
      <Totals/>
    </div>
    for history in state.histories key history.license.id {
      for at, kept in history.kept() key at {
        if kept.is_unsettled() { <p class="alert danger">{ended_short(kept)}</p> }
      }
      standing = history.current()
      if standing.shortfall > 0 and not is_planned(standing) {
        <Warning standing={standing}/>
      } else if standing.license.due_on < today.date {
        <p class="alert warning">
          "{standing.license.name} is complete, but its next cycle isn't being counted yet."
        </p>
      } else {
        <TooFewDays standing={standing}/>
      }
    }
  </section>
}

view Totals() {
  live logged = state.book.courses.sum(course => course.hours.units)
  live counted = state.histories.sum(history => history.earned())
  live covered = @unfinished.filter(it => is_planned(it)).sum(standing => standing.shortfall)

  <dl>
    if state.plan.months.first() is some(month) {
      <div>
        <dt>"Left this month"</dt>
        <dd>{in_hours(month.planned)}</dd>
        <dd>
          if month.is_busy { "it's a busy month" } else { "{in_hours(month.logged)} done so far" }
        </dd>
      </div>
      <div>
        <dt>"Planned in all"</dt>
        <dd>{in_hours(state.plan.total())}</dd>
        <dd>"fills {in_hours(@covered)} of need"</dd>
      </div>
    }
    <div>
      <dt>"Logged"</dt>
      <dd>{in_hours(@logged)}</dd>
      <dd>"worth {in_hours(@counted)} of credit"</dd>
    </div>
  </dl>
}

fn ended_short(standing: Standing) -> Text {
  (gap, deadline) = (in_hours(standing.shortfall), locale.date(standing.license.due_on))
  "{standing.license.name} ended {gap} short on {deadline}. "
    + "Log any courses you left out, or ask its board."
}

view Warning(standing: Standing) {
  (name, gap) = (standing.license.name, in_hours(standing.shortfall))
  deadline = locale.date(standing.license.due_on)

  <p class="alert danger">
    if standing.license.due_on < today.date {
      {ended_short(standing)}
    } else if free_days(state.plan.months, standing.license) is some(free) {
      "The plan leaves out {name} until its cycle starts. {when_to_take(standing, free)}."
    } else {
      "The plan leaves out {gap} for {name}, since no month is free before {deadline}. "
      "Free a month below, or fit them in anyway."
    }
  </p>
}

view TooFewDays(standing: Standing) {
  free = free_days(state.plan.months, standing.license) else return

  if not free.can_hold(standing.shortfall) {
    <p class="alert danger">
      "{standing.license.name} needs {in_hours(standing.shortfall)} "
      "in {free.count.with_noun("free day", "free days")}, "
      "which is more than {in_hours(full_day)} a day."
    </p>
  }
}
