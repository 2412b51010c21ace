// The controls that act on the whole logbook.
import browser
import icons { Icon }
import json
import uploads
import widgets/dialog
import widgets/toasts
import ../rules/example
import ../rules/logbook { Logbook }
import ../state

fn download() {
  Files.download(File([json.encode(state.book)], "credit-log-{state.today}.json"))
}

fn contents(book: Logbook) -> Text {
  licenses = book.licenses.size.with_noun("license", "licenses")
  "{licenses} and {book.courses.size.with_noun("course", "courses")}"
}

// An empty log can be replaced without asking, and so can an example that hasn't been touched.
fn has_own_work() -> Bool {
  not state.book.is_empty() and state.book != example.logbook(state.today)
}

pub fn explore_example() {
  if not has_own_work() { state.replace_book(example.logbook(state.today)) }
}

action restore(file: File) {
  skip if running

  text = await Files.read_text(file)
  book = logbook.read(text else "") else {
    toasts.show("That file isn't a Credit Log backup. Nothing was changed.", kind: :error)
    return
  }

  if has_own_work() {
    detail = "Its {contents(book)} will take the place of your {contents(state.book)}."
    if not await dialog.confirm(
      "Restore this backup?",
      detail,
      accept: "Replace",
      is_destructive: true,
    ) {
      return
    }
  }

  state.replace_book(book)
  toasts.show("Restored {contents(book)}.", kind: :success)
}

action erase() {
  skip if running

  if has_own_work() {
    detail = "This removes {contents(state.book)} from this browser, and can't be undone."
    if not await dialog.confirm(
      "Erase the whole log?",
      detail,
      accept: "Erase",
      is_destructive: true,
    ) {
      return
    }
  }

  state.replace_book(Logbook())
}

pub view BackupButtons() {
  <div class="row end">
    <uploads.FileButton
      class="ghost small"
      accept=".json"
      multiple={false}
      on.files={for file in value { restore(file) }}
    >
      <Icon name={icons.upload}/>"Restore a backup"
    </uploads.FileButton>
    if not state.book.is_empty() {
      <button class="ghost small" on.click={download()}>
        <Icon name={icons.download}/>"Download a backup"
      </button>
      <button class="ghost small danger" on.click={erase()}>"Erase everything"</button>
    }
  </div>
}

pub view ExampleNotice() {
  <aside class="row">
    "This is an example, with made-up requirements. Try logging 4 hours of Accounting."
    <div class="row end">
      <button class="ghost small" on.click={state.keep_example()}>"Keep it"</button>
      <button class="small" on.click={erase()}>"Start my own log"</button>
    </div>
  </aside>
}
