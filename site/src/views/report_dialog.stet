// The report: where each hour went within one cycle of a license, as a table and as a diagram.
import browser
import icons { Icon }
import locale
import extra/data_table
import widgets/dialog
import ../rules/history { History }
import ../rules/hours { Figure, figure, in_hours }
import ../rules/license { Bookmark, License }
import ../rules/report { Entry }
import ../rules/standing { Standing }
import ../state
import ./report_diagram { ReportDiagram }
import ./wording { cycle_dates }

// The report stays open while other tabs change the license.
data Opened { license_id: Text, cycle: Bookmark }

var opened: Opened? = none

pub fn open(license: License, at: Int) {
  @opened = Opened { license_id: license.id, cycle: license.bookmark(at) }
}

pub view ReportDialog() {
  wanted = @opened else return
  history = state.histories.first_where(it => it.license.id == wanted.license_id) else return
  at = history.license.position_of(wanted.cycle) else return

  <Report history={history} at={at}/>
}

view Report(history: History, at: Int) {
  (license, standing) = (history.license, history.cycles[at])
  cycle = license.cycle(at)
  file_name = if license.is_kept(at) {
    "{license.name} {cycle.starts_on} to {cycle.due_on}.csv"
  } else {
    "{license.name}.csv"
  }

  <dialog.Dialog class="report" aria-label="Hours for {license.name}" on.close={@opened = none}>
    <header class="row">
      <hgroup>
        <h2>{license.name}</h2>
        <p>"{in_hours(standing.counted)} counted from {cycle_dates(cycle)}"</p>
        if history.carried_on(at) > 0 {
          <p>"{in_hours(history.carried_on(at))} carried on to the next cycle"</p>
        }
      </hgroup>
      <button class="ghost icon end" aria-label="Close" on.click={@opened = none}>
        <Icon name={icons.x}/>
      </button>
    </header>
    if standing.credits.is_empty() and standing.carried == 0 {
      <p class="empty">"No course counts toward this cycle yet."</p>
    } else {
      <div class="row">
        <button on.click={Window.print()}><Icon name={icons.printer}/>"Print"</button>
        <button on.click={Files.download(File([report.to_csv(standing)], file_name))}>
          <Icon name={icons.download}/>"Download CSV"
        </button>
      </div>
      <Entries standing={standing}/>
      <ReportDiagram standing={standing}/>
    }
  </dialog.Dialog>
}

view Entries(standing: Standing) {
  live columns = [
    data_table.column("title", "Course and sponsor", width: 280, cell_class: "wrap"),
    data_table.column("date", "Finished", width: 150),
    data_table.column("format", "Format", width: 115),
    data_table.column("use", "Counts as", width: 160, cell_class: "wrap"),
    data_table.column("hours", "Hours", width: 80),
  ]
  live table = data_table.table(
    report.entries(standing),
    entry => entry.id,
    @columns,
    default_sort: "date",
    is_paged: false,
  )

  <data_table.Table table={@table} label="Hours by course">
    view cell(entry, field) {
      match field {
        "title" => <div class="course">
          <span>{entry.title}</span><small>{entry.sponsor}</small>
          if entry.note() is some(note) { <small class="note">{note}</small> }
        </div>
        "date" => {
          if entry.since is some(since) { "{locale.date(since)} to " <br/> }
          "{locale.date(entry.date)}"
        }
        "hours" => "{figure(entry.hours.units)}"
        else => "{@table.cell_text(entry, field)}"
      }
    }
  </data_table.Table>
}
