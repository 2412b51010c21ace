import icons { Icon }
import page
import widgets/combobox
import ../rules/license { License }
import ../rules/license_draft { LicenseDraft, MinimumDraft, Target }
import ../rules/names
import ../rules/subjects
import ../state
import ../today
import ../undo
import ./form_dialog { FormDialog, form_state }

var opened: LicenseDraft? = none

pub fn open_new() { @opened = LicenseDraft(page.uuid()) }
pub fn open_cycle(license: License, at: Int) { @opened = LicenseDraft.for_cycle(license, at) }
pub fn open_next_cycle(license: License) { @opened = LicenseDraft.for_next_cycle(license) }

pub view LicenseDialog() {
  if @opened is some(first) { <LicenseForm key={first.id} first={first}/> }
}

// How a form looks. One with no `delete_label` can't delete the license.
data Kind { title: Text, delete_label: Text? = none, can_remove_cycle: Bool = false }

// Another tab may delete the license while its form is open, and Save then adds it anew.
table kind_of(target: Target, is_saved: Bool) -> Kind {
  :only_cycle    | false => Kind { title: "New license" }
  :only_cycle    | true  => Kind { title: "Edit license", delete_label: "Delete" }
  :current_cycle | false => Kind { title: "New license", can_remove_cycle: true }
  :current_cycle | true  => Kind { title: "Edit license", delete_label: "Delete license", can_remove_cycle: true }
  :kept_cycle    | _     => Kind { title: "Edit kept cycle", can_remove_cycle: true }
  :next_cycle    | _     => Kind { title: "Next cycle" }
}

view LicenseForm(first: LicenseDraft) {
  var draft = first
  live form = form_state(on.close: @opened = none)
  live is_saved = state.book.licenses.any(license => license.id == first.id)
  live kind = kind_of(first.target(), @is_saved)

  fn save() {
    @form.attempt(
      () => state.save_license(@draft.finish(state.book, today.read_clock()), @draft.seen)
    )
  }

  fn delete() { @form.attempt(() => undo.delete_license(first.id)) }

  fn remove_cycle(seen: License) { @form.attempt(() => undo.remove_cycle(seen, first.at)) }

  <FormDialog
    form={@form}
    title={@kind.title}
    delete_label={@kind.delete_label}
    is_changed={@draft != first}
    on.save={save()}
    on.delete={delete()}
  >
    <label>"Name" <input autofocus placeholder="Ohio CPA" value={edit @draft.name}/></label>
    <div class="fields">
      <label>"Cycle starts" <input type="date" value={edit @draft.starts_on}/></label>
      <label>"Deadline" <input type="date" value={edit @draft.due_on}/></label>
      <label>"Total hours" <input inputmode="decimal" value={edit @draft.required}/></label>
    </div>
    <Minimums rows={edit @draft.minimums}/>
    <fieldset>
      <legend>"Caps"</legend>
      <p class="hint">"The most hours of each kind that count in one cycle."</p>
      <div class="fields">
        for at, cap in @draft.caps {
          <label>
            "{cap.format.label} cap"
            <input inputmode="decimal" placeholder="No cap" value={edit @draft.caps[at].typed}/>
          </label>
        }
      </div>
    </fieldset>
    <fieldset>
      <legend>"Carry-over"</legend>
      <p class="hint">
        "Spare hours carry in from a complete cycle that ends the day before this one starts."
      </p>
      <label class="carry-limit">
        "Most hours carried in"
        <input inputmode="decimal" placeholder="None" value={edit @draft.carry_limit}/>
      </label>
    </fieldset>
    if @kind.can_remove_cycle and first.seen is some(seen) {
      <button type="button" class="ghost danger remove" on.click={remove_cycle(seen)}>
        "Remove this cycle"
      </button>
    }
  </FormDialog>
}

view Minimums(edit rows: List<MinimumDraft>) {
  live offered = subjects.offered(state.book)

  fn add_row() {
    @rows.push(MinimumDraft {})
    Window.focus("subject-{@rows.size}")
  }

  <fieldset tabindex="-1">
    <legend>"Subject minimums"</legend>
    <p class="hint">"These are part of the total. The rest of it can be on any subject."</p>
    for at, minimum in @rows key at {
      <div class="minimum">
        <combobox.Combobox
          id="subject-{at + 1}"
          aria-label="Subject {at + 1}"
          placeholder="Subject"
          text={minimum.subject}
          options={names.containing(@offered.known, minimum.subject)}
          on.input={@rows[at].subject = value}
          on.pick={@rows[at].subject = value}
        >
          view row(subject) { {subject} }
        </combobox.Combobox>
        <input
          aria-label="Hours for subject {at + 1}"
          placeholder="Hours"
          inputmode="decimal"
          value={edit @rows[at].hours}
        />
        <button
          type="button"
          class="ghost icon"
          aria-label="Remove subject {at + 1}"
          on.click={_ = @rows.remove(at)}
        >
          <Icon name={icons.x}/>
        </button>
      </div>
    }
    <button type="button" class="small add" on.click={add_row()}>
      <Icon name={icons.plus}/>"Add a minimum"
    </button>
  </fieldset>
}
