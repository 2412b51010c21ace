import router
import widgets/dialog
import ../rules/checks { Problem }
import ../today

// A form closes once its change is made, and otherwise stays open and says what's wrong.
pub helper form_state(on.close) {
  pub var problem: Text? = none

  pub fn close() { on.close() }
  pub fn clear_problem() { @problem = none }

  pub fn attempt(change: fn() fails Problem) {
    change() catch found {
      @problem = found.message
      return
    }

    close()
  }
}

// The frame that both forms share. Only Cancel drops her changes without a question, so a click
// outside it does nothing, and Escape or a reload asks first.
pub view FormDialog(
  form: form_state,
  title: Str,
  // With none, there's no such button.
  delete_label: Str?,
  is_changed: Bool,
  on.save,
  on.delete,
  children: view(),
) {
  task catch_up_with_the_clock { _ = today.read_clock() }

  task guard_changes {
    run while is_changed

    await router.ask_before_leaving("Leave without saving?")
  }

  action escape() {
    skip if running

    if not is_changed
        or await dialog.confirm(
          "Discard your changes?",
          accept: "Discard",
          decline: "Keep editing",
          is_destructive: true,
        ) {
      form.close()
    }
  }

  <dialog.AlertDialog class="form-dialog" aria-label={title} on.close={escape()}>
    <form on.input={form.clear_problem()} on.submit={on.save()}>
      <h2>{title}</h2>
      children()
      if form.problem is some(message) { <Complaint message={message}/> }
      <footer>
        if delete_label is some(label) {
          <button type="button" class="ghost danger" on.click={on.delete()}>{label}</button>
        }
        <button type="button" on.click={form.close()}>"Cancel"</button>
        <button class="primary">"Save"</button>
      </footer>
    </form>
  </dialog.AlertDialog>
}

view Complaint(message: Str) {
  // A long form may have been sent with Enter, from a field far above.
  task come_into_view { Window.scroll_into_view("complaint") }

  <p id="complaint" class="alert danger" role="alert">{message}</p>
}
