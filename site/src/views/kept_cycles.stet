// The ended cycles on a license's card.
import icons { Icon }
import ../rules/history { History }
import ../rules/hours { Figure, figure, in_hours }
import ../rules/license { License }
import ../rules/standing { Standing }
import ../state
import ./license_form
import ./report_dialog
import ./wording { cycle_dates, cycle_name }

pub view KeptCycles(history: History) {
  <section>
    <h4>"Kept cycles"</h4>
    <ul>
      for at, standing in reverse history.kept() key at {
        <KeptCycle license={history.license} at={at} standing={standing}/>
      }
    </ul>
  </section>
}

view KeptCycle(license: License, at: Int, standing: Standing) {
  name = cycle_name(license, at)

  <li class="kept">
    <span class="dates">{cycle_dates(license.cycle(at))}</span>
    if standing.shortfall == 0 {
      <b class="success">"Complete"</b>
    } else {
      <b class="danger">"{in_hours(standing.shortfall)} short"</b>
    }
    <small>{details(standing)}</small>
    if standing.shortfall > 0 {
      <label>
        <input
          type="checkbox"
          aria-label="Settled with the board for {name}"
          checked={not standing.is_unsettled()}
          on.change={state.settle(
            license,
            at,
            Figure.units(if checked { standing.shortfall } else { 0 }),
          )}
        />
        "Settled with the board"
      </label>
    }
    <div class="row">
      <button
        class="small"
        aria-label="Where the hours went for {name}"
        on.click={report_dialog.open(license, at)}
      >
        "Where the hours went"
      </button>
      <button
        class="ghost small end"
        aria-label="Edit {name}"
        on.click={license_form.open_cycle(license, at)}
      >
        <Icon name={icons.pencil}/>"Edit"
      </button>
    </div>
  </li>
}

// A cycle can be short with all of its total counted, so this names the minimums that it lacks.
fn details(standing: Standing) -> Text {
  var text = "{figure(standing.counted)} of {in_hours(standing.cycle.required.units)} counted"
  if standing.carried > 0 { text.add(", {in_hours(standing.carried)} carried in") }
  for it in standing.subjects {
    if it.missing > 0 { text.add(", {in_hours(it.missing)} of {it.subject} missing") }
  }

  text
}
