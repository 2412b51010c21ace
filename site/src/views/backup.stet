// The controls that act on the whole logbook.
import browser
import icons { Icon }
import json
import uploads
import widgets/dialog
import widgets/toasts
import ../rules/example
import ../rules/logbook { Logbook }
import ../rules/saved_text
import ../state
import ../today

fn download() {
  Files.download(File([json.encode(state.book)], "credit-log-{today.read_clock()}.json"))
}

fn contents(book: Logbook) -> Text {
  licenses = book.licenses.size.with_noun("license", "licenses")
  "{licenses} and {book.courses.size.with_noun("course", "courses")}"
}

// An empty log can be replaced without asking, and so can an example that hasn't been touched.
// After a failed save, this tab's log isn't the stored one, and either may be hers.
fn own_book() -> Logbook? {
  books = [state.book, state.stored_book() else Logbook()]
  books.first_where(book => not book.is_empty() and book != example.logbook(today.date))
}

fn has_own_work() -> Bool { state.is_unreadable or own_book() is not none }

fn own_work() -> Text {
  if not state.is_unreadable and own_book() is some(book) {
    "your {contents(book)}"
  } else {
    "your unreadable log"
  }
}

pub fn explore_example() {
  seen = state.catch_up()
  if not has_own_work() {
    _ = state.replace_book(example.logbook(today.read_clock()), seen)
  }
}

fn restore(file: File) {
  text = await Files.read_text(file)
  book = saved_text.read(text else "") else {
    toasts.show("That file isn't a Credit Log backup. Nothing was changed.", kind: :error)
    return
  }

  seen = state.catch_up()
  if has_own_work() {
    detail = "Its {contents(book)} will take the place of {own_work()}."
    if not await dialog.confirm(
      "Restore this backup?",
      detail,
      accept: "Replace",
      is_destructive: true,
    ) {
      return
    }
  }

  if state.replace_book(book, seen) { toasts.show("Restored {contents(book)}.", kind: :success) }
}

action erase() {
  skip if running

  seen = state.catch_up()
  if has_own_work() {
    detail = "This removes {own_work()} from this browser, and can't be undone."
    if not await dialog.confirm(
      "Erase the whole log?",
      detail,
      accept: "Erase",
      is_destructive: true,
    ) {
      return
    }
  }

  _ = state.replace_book(Logbook(), seen)
}

pub view BackupButtons() {
  var chosen: File? = none

  // On a page that imports router, Stet declines a question that a FileButton's handler asks,
  // saying that the page has changed. So a task asks it.
  task restore_chosen {
    run while @chosen is not none

    await restore(@chosen else return)
    @chosen = none
  }

  <div class="row end">
    <uploads.FileButton
      class="ghost small"
      accept=".json"
      multiple={false}
      on.files={for file in value { @chosen = file }}
    >
      <Icon name={icons.upload}/>"Restore a backup"
    </uploads.FileButton>
    if not state.book.is_empty() {
      <button class="ghost small" on.click={download()}>
        <Icon name={icons.download}/>"Download a backup"
      </button>
      <button class="ghost small danger" on.click={erase()}>"Erase everything"</button>
    }
  </div>
}

// This takes the place of the first screen, since nothing that she added could be saved.
pub view UnreadableLog() {
  fn download_text() {
    text = state.stored_text() else return
    Files.download(File([text], "credit-log-{today.read_clock()}-unreadable.json"))
  }

  <section class="stack">
    <h1>"Your log needs repair."</h1>
    <p class="alert danger">
      "Your saved log couldn't be read. Download it before you restore a backup or start again, "
      "since someone may be able to repair it."
    </p>
    <div class="row">
      <button class="primary" on.click={download_text()}>
        <Icon name={icons.download}/>"Download it as it is"
      </button>
      <button on.click={erase()}>"Start again"</button>
    </div>
  </section>
}

pub view ExampleNotice() {
  <aside class="row">
    "This is an example, with made-up requirements. Try logging 4 hours of Accounting."
    <div class="row end">
      <button class="ghost small" on.click={state.keep_example()}>"Keep it"</button>
      <button class="small" on.click={erase()}>"Start my own log"</button>
    </div>
  </aside>
}
