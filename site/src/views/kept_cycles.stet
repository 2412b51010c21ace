// The ended cycles on a license's card.
import ../rules/history { History }
import ../rules/hours { figure, in_hours }
import ../rules/standing { Standing }
import ./ledger
import ./license_card { cycle_dates }

pub view KeptCycles(history: History) {
  <section>
    <h4>"Kept cycles"</h4>
    <ul>
      for at, standing in reverse history.kept() key at { <KeptCycle standing={standing}/> }
    </ul>
  </section>
}

view KeptCycle(standing: Standing) {
  dates = cycle_dates(standing.license.current())
  name = "{standing.license.name}, {dates}"

  <li class="kept">
    <span class="dates">{dates}</span>
    if standing.shortfall == 0 {
      <b class="success">"Complete"</b>
    } else {
      <b class="danger">"{in_hours(standing.shortfall)} short"</b>
    }
    <small>{details(standing)}</small>
    <div class="row">
      <button
        class="small"
        aria-label="Where the hours went for {name}"
        on.click={ledger.open_kept(standing.license)}
      >
        "Where the hours went"
      </button>
    </div>
  </li>
}

// A cycle can be short with all of its total counted, so this names the minimums that it lacks.
fn details(standing: Standing) -> Text {
  var text = "{figure(standing.counted)} of {in_hours(standing.license.required.units)} counted"
  for it in standing.subjects {
    if it.missing > 0 { text.add(", {in_hours(it.missing)} of {it.subject} missing") }
  }

  text
}
