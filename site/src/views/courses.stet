// The log itself, with what each course gives to each license.
import fields
import icons { Icon }
import locale
import time
import extra/data_table { DataTable }
import ../rules/course { Course }
import ../rules/history { History }
import ../rules/hours { Figure, figure }
import ../rules/shares
import ../state
import ./course_form
import ./wording { cycle_name }

data Row { id: Text, date: time.Date, title: Text, details: Text, format: Text, hours: Figure }
Row is fields.Fields

fn row_for(course: Course) -> Row {
  details = [course.subjects.join(" or "), course.sponsor].filter(part => not part.is_empty())
  Row {
    id: course.id,
    date: course.taken_on,
    title: course.title,
    details: details.join(" · "),
    format: course.format.label,
    hours: course.hours,
  }
}

pub view Courses() {
  live rows = state.book.courses.map(row_for)
  live columns = [
    data_table.column("title", "Course", cell_class: "wrap", also_shows: ["details"]),
    data_table.column("date", "Finished"),
    data_table.column("format", "Format", filter: true),
    data_table.column("hours", "Hours"),
    data_table.column("uses", "Counts as", cell_class: "wrap", has_data: false),
    data_table.actions_column("Edit"),
  ]
  live table = data_table.table(@rows, row => row.id, @columns, default_sort: "-date")

  <section id="courses" class="stack" tabindex="-1">
    <h2>"Courses"</h2>
    if @rows.is_empty() {
      <p class="card empty">
        "No courses yet. Start with the ones you've already taken this cycle."
      </p>
    } else {
      <div class="card">
        <DataTable table={@table} label="Courses">
          view cell(row, field) {
            match field {
              "title" => <div class="course"><b>{row.title}</b><small>{row.details}</small></div>
              "date" => "{locale.date(row.date)}"
              "hours" => "{figure(row.hours.units)}"
              "uses" => <Uses id={row.id}/>
              "actions" => <EditButton row={row}/>
              else => "{@table.cell_text(row, field)}"
            }
          }
        </DataTable>
      </div>
    }
  </section>
}

// The license that counts the course, with the cycle if that's a kept one, and what it counts as.
fn use_in(history: History, id: Str) -> (Text, Text)? {
  for at, standing in history.cycles {
    credit = shares.credit_for(standing, id) else continue
    return (cycle_name(history.license, at), shares.describe(standing.cycle, credit))
  }

  none
}

view Uses(id: Str) {
  live uses = state.histories.filter_map(history => use_in(history, id))

  <ul class="uses">
    for at, use in @uses key at { <li><span class="muted">"{use.0}: "</span>{use.1}</li> }
    if @uses.is_empty() { <li class="muted">"No license counts this"</li> }
  </ul>
}

view EditButton(row: Row) {
  fn open() {
    course_form.open_existing(state.book.courses.first_where(it => it.id == row.id) else return)
  }

  <button class="ghost icon small" aria-label="Edit {row.title}" on.click={open()}>
    <Icon name={icons.pencil}/>
  </button>
}
