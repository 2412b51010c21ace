// The top of the page: what's next, a few totals, and whatever the plan can't fix.
import locale
import ../rules/free_days { full_day }
import ../rules/history { History }
import ../rules/hours { Hundredths, in_hours }
import ../rules/standing { Standing }
import ../state
import ./wording { when_to_take }

pub view Summary() {
  live urgent = state.histories.first_where(it => state.outlook_of(it).needs_hours())

  <section class="stack">
    <div class="summary">
      <h1>
        if @urgent is some(next) {
          "{next.license.name} needs " <em>"{in_hours(next.current().shortfall)} more"</em>
          " by {locale.date(next.license.due_on, :long)}."
        } else if state.histories.all(it => state.outlook_of(it).has_ended()) {
          "No cycle is under way."
        } else {
          "You have the hours for every coming deadline."
        }
      </h1>
      <Totals/>
    </div>
    for history in state.histories key history.license.id {
      for at, kept in history.kept() key at {
        if kept.is_unsettled() {
          <p class="alert danger">{ended_short(history.license.name, kept)}</p>
        }
      }
      <Warning history={history}/>
    }
  </section>
}

view Totals() {
  live logged = state.book.courses.sum(course => course.hours.units)
  live counted = state.histories.sum(history => history.earned())
  live covered = state.histories.sum(history => planned_shortfall(history))

  <dl>
    if state.plan.months.first() is some(month) {
      <div>
        <dt>"Left this month"</dt>
        <dd>{in_hours(month.planned)}</dd>
        <dd>
          if month.is_busy { "it's a busy month" } else { "{in_hours(month.logged)} done so far" }
        </dd>
      </div>
      <div>
        <dt>"Planned in all"</dt>
        <dd>{in_hours(state.plan.total())}</dd>
        <dd>"fills {in_hours(@covered)} of need"</dd>
      </div>
    }
    <div>
      <dt>"Logged"</dt>
      <dd>{in_hours(@logged)}</dd>
      <dd>"worth {in_hours(@counted)} of credit"</dd>
    </div>
  </dl>
}

fn planned_shortfall(history: History) -> Hundredths {
  if state.outlook_of(history) is :planned(_, _) { history.current().shortfall } else { 0 }
}

fn ended_short(name: Str, standing: Standing) -> Text {
  (gap, deadline) = (in_hours(standing.shortfall), locale.date(standing.cycle.due_on))
  "{name} ended {gap} short on {deadline}. Log any courses you left out, or ask its board."
}

// What she should know of a license's current cycle, if anything.
view Warning(history: History) {
  (name, standing) = (history.license.name, history.current())
  gap = standing.shortfall

  match state.outlook_of(history) {
    :ended_complete => <p class="alert warning">
      "{name} is complete, but its next cycle isn't being counted yet."
    </p>
    :ended_short => <p class="alert danger">{ended_short(name, standing)}</p>
    :planned(_, free) if not free.can_hold(gap) => <p class="alert danger">
      "{name} needs {in_hours(gap)} in {free.count.with_noun("free day", "free days")}, "
      "which is more than {in_hours(full_day)} a day."
    </p>
    :waiting(free) => <p class="alert danger">
      "The plan leaves out {name} until its cycle starts. {when_to_take(gap, free)}."
    </p>
    :no_free_day => <p class="alert danger">
      "The plan leaves out {in_hours(gap)} for {name}, "
      "since no month is free before {locale.date(history.license.due_on)}. "
      "Free a month below, or fit them in anyway."
    </p>
    :complete | :planned(_, _) => {}
  }
}
