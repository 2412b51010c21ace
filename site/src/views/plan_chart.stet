// The monthly plan, drawn as a column for each month.
import icons { Icon }
import locale
import ../rules/hours { Hundredths, in_hours }
import ../rules/pace { Month }
import ../state

const months_at_first = 12

pub view PlanChart() {
  var shows_all = false
  live months = state.plan.months
  live shown = if @shows_all { @months.size } else { min(@months.size, months_at_first) }
  live tallest = max(@months.map(month => month.load()).max() else 0, 1)

  <section class="stack">
    <h2>"Monthly pace"</h2>
    <div class="card stack">
      <BusyMonths/>
      <ol class="months">
        for month in @months[..@shown] {
          <Column month={month} tallest={@tallest}/>
        }
      </ol>
      <footer class="row">
        <span><i class="logged"></i>"Logged"</span>
        <span><i class="on-subject"></i>"On a required subject"</span>
        <span><i class="on-anything"></i>"On any subject"</span>
        <span class="end">
          "Pick courses that each license accepts, and that fit under its caps."
        </span>
      </footer>
      if @months.size > months_at_first {
        <button class="small" on.click={@shows_all = not @shows_all}>
          if @shows_all { "Show one year" } else { "Show all {@months.size} months" }
        </button>
      }
    </div>
  </section>
}

view BusyMonths() {
  <div class="busy-months" role="group" aria-label="Busy months">
    <span>"I'm too busy in"</span>
    for month in 1..=12 {
      is_busy = state.book.busy_months.has(month)
      <button
        class="small"
        aria-label={locale.month_name(month)}
        aria-pressed={is_busy}
        on.click={state.set_busy(month, not is_busy)}
      >
        {locale.month_name(month, short: true)}
      </button>
    }
  </div>
}

view Column(month: Month, tallest: Hundredths) {
  day = month.opens_on
  on_anything = month.on_anything()
  on_subject = month.planned - on_anything

  <li class="month" class.busy={month.is_busy}>
    <div class="plot" aria-hidden="true">
      <div class="on-anything" style.height="{on_anything * 100 / tallest}%"></div>
      <div class="on-subject" style.height="{on_subject * 100 / tallest}%"></div>
      <div class="logged" style.height="{month.logged * 100 / tallest}%"></div>
    </div>
    <span class="when">"{locale.date(day, :short_month)} {day.year}"</span>
    <strong>
      if month.is_busy { "Busy" } else { "{in_hours(month.planned)}" }
    </strong>
    <div class="details">
      for subject, hours in month.earmarks { <span>"{in_hours(hours)} {subject}"</span> }
      if on_anything > 0 { <span>"{in_hours(on_anything)} any subject"</span> }
      if month.logged > 0 {
        <span class="success">"{in_hours(month.logged)} logged"</span>
      }
      for license in state.book.licenses {
        if license.due_on.year_month() == day.year_month() and license.due_on >= day {
          <b class="deadline">
            <Icon name={icons.flag}/>"{locale.date(license.due_on, :month_and_day)}: {license.name}"
          </b>
        }
      }
    </div>
  </li>
}
