// The first screen, which shows a license from the example.
import ../rules/example
import ../rules/outlook { Outlook }
import ../rules/pace
import ../today
import ./backup
import ./license_card { LicenseCard }
import ./license_form

pub view Welcome() {
  live sample = example.logbook(today.date)
  live history = @sample.histories()[0]
  live months = pace.calendar(today.date, @history.license.due_on, @sample.busy_months, [])
  live outlook = Outlook(@history.current(), @months, today.date)

  <section class="welcome">
    <div class="stack">
      <h1>"Find the shortfall before tax season does."</h1>
      <p class="lead">
        "Log a course once. It counts toward every license that accepts it, under whichever subject "
        "needs it most."
      </p>
      <ol>
        <li><b>"Enter each license,"</b> " with its cycle, minimums and caps."</li>
        <li><b>"Log courses"</b> " as you take them."</li>
        <li><b>"Follow one monthly pace"</b> " that skips your busy months."</li>
      </ol>
      <div class="row">
        <button class="primary" on.click={license_form.open_new()}>"Add a license"</button>
        <button on.click={backup.explore_example()}>"Explore an example"</button>
      </div>
    </div>
    <figure>
      <LicenseCard history={@history} outlook={@outlook}/>
      <figcaption>"An example, with made-up requirements."</figcaption>
    </figure>
  </section>
}
