import icons { Icon }
import ../rules/license { License }
import ../state
import ../today
import ./kept_cycles { KeptCycles }
import ./license_card { LicenseCard }
import ./license_form
import ./report_dialog

pub view Licenses() {
  <section id="licenses" class="stack" tabindex="-1">
    <header class="row">
      <h2>"Licenses"</h2>
      <button class="end" on.click={license_form.open_new()}>
        <Icon name={icons.plus}/>"Add a license"
      </button>
    </header>
    if state.standings.is_empty() {
      <p class="empty">"Add a license to see what your courses count toward."</p>
    }
    <div class="cards">
      for history in state.histories key history.license.id {
        <LicenseCard standing={history.current()} months={state.plan.months}>
          <Buttons license={history.license}/>
          if not history.kept().is_empty() { <KeptCycles history={history}/> }
        </LicenseCard>
      }
    </div>
  </section>
}

view Buttons(license: License) {
  if license.due_on < today.date {
    <button
      aria-label="Start next cycle of {license.name}"
      on.click={license_form.open_next_cycle(license)}
    >
      "Start next cycle"
    </button>
  }
  <footer class="row">
    <button
      class="small"
      aria-label="Where the hours went for {license.name}"
      on.click={report_dialog.open(license, license.current_at())}
    >
      "Where the hours went"
    </button>
    <button
      class="ghost small end"
      aria-label="Edit {license.name}"
      on.click={license_form.open_cycle(license, license.current_at())}
    >
      <Icon name={icons.pencil}/>"Edit"
    </button>
  </footer>
}
