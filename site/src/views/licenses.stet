import icons { Icon }
import ../rules/license { License }
import ../state
import ./kept_cycles { KeptCycles }
import ./license_card { LicenseCard }
import ./license_form
import ./report_dialog

pub view Licenses() {
  <section id="licenses" class="stack" tabindex="-1">
    <header class="row">
      <h2>"Licenses"</h2>
      <button class="end" on.click={license_form.open_new()}>
        <Icon name={icons.plus}/>"Add a license"
      </button>
    </header>
    if state.histories.is_empty() {
      <p class="empty">"Add a license to see what your courses count toward."</p>
    }
    <div class="cards">
      for history in state.histories key history.license.id {
        outlook = state.outlook_of(history)
        <LicenseCard history={history} outlook={outlook}>
          <Buttons license={history.license} has_ended={outlook.has_ended()}/>
          if not history.kept().is_empty() { <KeptCycles history={history}/> }
        </LicenseCard>
      }
    </div>
  </section>
}

view Buttons(license: License, has_ended: Bool) {
  if has_ended {
    <button
      aria-label="Start next cycle of {license.name}"
      on.click={license_form.open_next_cycle(license)}
    >
      "Start next cycle"
    </button>
  }
  <footer class="row">
    <button
      class="small"
      aria-label="Where the hours went for {license.name}"
      on.click={report_dialog.open(license, license.current_at())}
    >
      "Where the hours went"
    </button>
    <button
      class="ghost small end"
      aria-label="Edit {license.name}"
      on.click={license_form.open_cycle(license, license.current_at())}
    >
      <Icon name={icons.pencil}/>"Edit"
    </button>
  </footer>
}
