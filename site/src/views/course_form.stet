import page
import widgets/combobox
import ../rules/course { Course, Day, Format }
import ../rules/course_draft { CourseDraft }
import ../rules/names
import ../rules/subjects
import ../state
import ../today
import ../undo
import ./course_preview { CoursePreview }
import ./form_dialog { FormDialog, form_state }

var opened: CourseDraft? = none

pub fn open_new() {
  @opened = CourseDraft { id: page.uuid(), taken_on: Day.of(today.read_clock()) }
}

pub fn open_existing(course: Course) { @opened = CourseDraft.from_course(course) }

pub view CourseDialog() {
  if @opened is some(first) { <CourseForm key={first.id} first={first}/> }
}

view CourseForm(first: CourseDraft) {
  var draft = first
  live form = form_state(on.close: @opened = none)
  live is_saved = state.book.courses.any(course => course.id == first.id)

  fn save() {
    @form.attempt(
      () => state.save_course(@draft.finish(state.book, today.read_clock()), @draft.seen)
    )
  }

  fn delete() { @form.attempt(() => undo.delete_course(first.id)) }

  <FormDialog
    form={@form}
    title={if @is_saved { "Edit course" } else { "New course" }}
    delete_label={if @is_saved { "Delete" } else { none }}
    is_changed={@draft != first}
    on.save={save()}
    on.delete={delete()}
  >
    <div class="fields">
      <label>"Title" <input autofocus value={edit @draft.title}/></label>
      <label>"Sponsor" <input placeholder="Optional" value={edit @draft.sponsor}/></label>
    </div>
    <div class="fields">
      <label>"Finished on" <input type="date" value={edit @draft.taken_on}/></label>
      <label>"Credit hours" <input inputmode="decimal" value={edit @draft.hours}/></label>
      <label>
        "Taken as"
        <select value={edit @draft.format}>
          for format in Format.all { <option value={format.name}>{format.label}</option> }
        </select>
      </label>
    </div>
    <Subjects chosen={edit @draft.subjects}/>
    if not state.histories.is_empty() { <CoursePreview draft={edit @draft}/> }
  </FormDialog>
}

fn as_option(subject: Text) -> combobox.Option {
  combobox.Option { value: subject, label: subject }
}

view Subjects(edit chosen: List<Text>) {
  var typed = ""
  live offered = subjects.offered(state.book)

  // This is how she finds out that her "Tax" isn't her license's "Taxes".
  live unmatched = @chosen.filter(subject => not subjects.required(state.book).has(subject))

  <div class="stack" style.gap="0.35rem">
    <label for="subjects">"Could count as"</label>
    <combobox.MultiSelect
      id="subjects"
      allows_custom={true}
      chosen={@chosen.map(as_option)}
      options={names.containing(@offered.known, @typed).map(as_option)}
      on.search={@typed = value}
      on.change={@chosen = @offered.tidy(value.map(option => option.value))}
    />
    <p class="hint">
      if @unmatched.is_empty() {
        "Pick every subject that fits. Each license puts the hours where it needs them."
      } else {
        "None of your licenses has a minimum in “{@unmatched.join("” or “")}”."
      }
    </p>
  </div>
}
