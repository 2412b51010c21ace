// The report: where each hour went within one cycle of a license, as a table and as a diagram.
import browser
import icons { Icon }
import locale
import time { Date }
import extra/data_table
import widgets/dialog
import ../rules/history { History }
import ../rules/hours { Figure, figure, in_hours }
import ../rules/license { License }
import ../rules/report { Entry }
import ../rules/standing { Standing }
import ../state
import ./license_card { cycle_dates }
import ./report_diagram { ReportDiagram }

// A kept cycle is known by its first day, since another tab may remove one that's before it.
data Opened { license_id: Text, kept_from: Date? = none }

var opened: Opened? = none

pub fn open_current(license: License) { @opened = Opened { license_id: license.id } }

// Pass the license as of that cycle.
pub fn open_kept(license: License) {
  @opened = Opened { license_id: license.id, kept_from: license.starts_on }
}

pub view ReportDialog() {
  wanted = @opened else return
  history = state.histories.first_where(it => it.license.id == wanted.license_id) else return

  if wanted.kept_from is none {
    <Report history={history} at={history.license.kept.size}/>
  } else if history.license.kept.find_where(it => it.starts_on == wanted.kept_from) is some(at) {
    <Report history={history} at={at}/>
  }
}

view Report(history: History, at: Int) {
  standing = history.cycles[at]
  license = standing.license
  file_name = if at == history.license.kept.size {
    "{license.name}.csv"
  } else {
    "{license.name} {license.starts_on} to {license.due_on}.csv"
  }

  <dialog.Dialog class="report" aria-label="Hours for {license.name}" on.close={@opened = none}>
    <header class="row">
      <hgroup>
        <h2>{license.name}</h2>
        <p>"{in_hours(standing.counted)} counted from {cycle_dates(license.current())}"</p>
        if history.carried_on(at) > 0 {
          <p>"{in_hours(history.carried_on(at))} carried on to the next cycle"</p>
        }
      </hgroup>
      <button class="ghost icon end" aria-label="Close" on.click={@opened = none}>
        <Icon name={icons.x}/>
      </button>
    </header>
    if standing.credits.is_empty() and standing.carried == 0 {
      <p class="empty">"No course counts toward this cycle yet."</p>
    } else {
      <div class="row">
        <button on.click={Window.print()}><Icon name={icons.printer}/>"Print"</button>
        <button on.click={Files.download(File([report.to_csv(standing)], file_name))}>
          <Icon name={icons.download}/>"Download CSV"
        </button>
      </div>
      <Entries standing={standing}/>
      <ReportDiagram standing={standing}/>
    }
  </dialog.Dialog>
}

view Entries(standing: Standing) {
  live columns = [
    data_table.column("title", "Course and sponsor", width: 280, cell_class: "wrap"),
    data_table.column("date", "Finished", width: 150),
    data_table.column("format", "Format", width: 115),
    data_table.column("use", "Counts as", width: 160, cell_class: "wrap"),
    data_table.column("hours", "Hours", width: 80),
  ]
  live table = data_table.table(
    report.entries(standing),
    entry => entry.id,
    @columns,
    default_sort: "date",
    is_paged: false,
  )

  <data_table.Table table={@table} label="Hours by course">
    view cell(entry, field) {
      match field {
        "title" => <div class="course">
          <span>{entry.title}</span><small>{entry.sponsor}</small>
          if entry.note() is some(note) { <small class="note">{note}</small> }
        </div>
        "date" => {
          if entry.since is some(since) { "{locale.date(since)} to " <br/> }
          "{locale.date(entry.date)}"
        }
        "hours" => "{figure(entry.hours.units)}"
        else => "{@table.cell_text(entry, field)}"
      }
    }
  </data_table.Table>
}
