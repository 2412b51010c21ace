import icons { Icon }
import ../state
import ./license_card { LicenseCard }
import ./ledger
import ./license_form
import ../rules/license { License }

pub view Licenses() {
  <section id="licenses" class="stack" tabindex="-1">
    <header class="row">
      <h2>"Licenses"</h2>
      <button class="end" on.click={license_form.open_new()}>
        <Icon name={icons.plus}/>"Add a license"
      </button>
    </header>
    if state.standings.is_empty() {
      <p class="empty">"Add a license to see what your courses count toward."</p>
    }
    <div class="cards">
      for standing in state.standings key standing.license.id {
        <LicenseCard standing={standing} months={state.schedule.months}>
          <Buttons license={standing.license}/>
        </LicenseCard>
      }
    </div>
  </section>
}

view Buttons(license: License) {
  if license.due_on < state.today {
    <button
      aria-label="Start next cycle of {license.name}"
      on.click={license_form.open_next_cycle(license)}
    >
      "Start next cycle"
    </button>
  }
  <footer class="row">
    <button
      class="small"
      aria-label="Where the hours went for {license.name}"
      on.click={ledger.open(license.id)}
    >
      "Where the hours went"
    </button>
    <button
      class="ghost small end"
      aria-label="Edit {license.name}"
      on.click={license_form.open_existing(license)}
    >
      <Icon name={icons.pencil}/>"Edit"
    </button>
  </footer>
}
