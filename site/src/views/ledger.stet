// Where each hour went within one license, as a table and as a diagram.
import browser
import icons { Icon }
import locale
import extra/data_table
import widgets/dialog
import ../rules/hours { Figure, figure, in_hours }
import ../rules/report { Entry }
import ../rules/standing { Standing }
import ../state
import ./flow { Flow }
import ./license_card { cycle_dates }

var opened_id: Text? = none

pub fn open(license_id: Str) { @opened_id = license_id }

pub view LedgerDialog() {
  if state.standings.first_where(it => it.license.id == @opened_id) is some(standing) {
    license = standing.license
    <dialog.Dialog
      class="ledger"
      aria-label="Hours for {license.name}"
      on.close={@opened_id = none}
    >
      <header class="row">
        <hgroup>
          <h2>{license.name}</h2>
          <p>"{in_hours(standing.counted)} counted from {cycle_dates(license)}"</p>
        </hgroup>
        <button class="ghost icon end" aria-label="Close" on.click={@opened_id = none}>
          <Icon name={icons.x}/>
        </button>
      </header>
      if standing.credits.is_empty() {
        <p class="empty">"No course counts toward this cycle yet."</p>
      } else {
        <div class="row">
          <button on.click={Window.print()}><Icon name={icons.printer}/>"Print"</button>
          <button on.click={Files.download(File([report.to_csv(standing)], "{license.name}.csv"))}>
            <Icon name={icons.download}/>"Download CSV"
          </button>
        </div>
        <Entries standing={standing}/>
        <Flow standing={standing}/>
      }
    </dialog.Dialog>
  }
}

view Entries(standing: Standing) {
  live columns = [
    data_table.column("title", "Course and sponsor", width: 280, cell_class: "wrap"),
    data_table.column("date", "Finished", width: 150),
    data_table.column("format", "Format", width: 115),
    data_table.column("use", "Counts as", width: 160, cell_class: "wrap"),
    data_table.column("hours", "Hours", width: 80),
  ]
  live table = data_table.table(
    report.entries(standing),
    entry => entry.id,
    @columns,
    default_sort: "date",
    is_paged: false,
  )

  <data_table.Table table={@table} label="Hours by course">
    view cell(entry, field) {
      match field {
        "title" => <div class="course">
          <span>{entry.title}</span><small>{entry.sponsor}</small>
        </div>
        "date" => "{locale.date(entry.date)}"
        "hours" => "{figure(entry.hours.units)}"
        else => "{@table.cell_text(entry, field)}"
      }
    }
  </data_table.Table>
}
