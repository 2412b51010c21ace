import ../state
import ./license_card { LicenseCard }

pub view Licenses() {
  <section id="licenses" class="stack" tabindex="-1">
    <header class="row">
      <h2>"Licenses"</h2>
    </header>
    <div class="cards">
      for standing in state.standings key standing.license.id {
        <LicenseCard standing={standing} months={state.schedule.months}/>
      }
    </div>
  </section>
}
