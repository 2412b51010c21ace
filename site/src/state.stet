// The saved logbook, and what follows from it.
import router
import storage
import widgets/toasts
import ./rules/checks { Problem }
import ./rules/course { Course }
import ./rules/faults { faults_in }
import ./rules/history { History }
import ./rules/hours { Hours }
import ./rules/license { License }
import ./rules/logbook { Logbook }
import ./rules/outlook { Outlook }
import ./rules/plan { Plan }
import ./rules/saved_text
import ./today
import ./undo

const log_key = "logbook"

// A training record should outlast a browser's crash, which is what this area is for.
live saved = storage.slot(log_key, Logbook(), from_text: saved_text.read, area: :unsent)

// After a failed save the slot keeps this tab's log, and no longer says if the stored one can be
// read. So catch_up finds that out.
var was_found_unreadable = false
live other_tabs = storage.watch(log_key, on.outside_change: _ = catch_up())

pub live book = @saved.value
pub live is_unreadable = @saved.is_unreadable or @was_found_unreadable
pub live faults = faults_in(@book)
pub live histories = @book.histories()

// These are of the current cycles, which are the only ones that are planned.
live standings = @histories.map(history => copy history.current())
pub live plan = Plan.for_log(@book, today.date, @standings)

pub fn outlook_of(history: History) -> Outlook {
  Outlook(history.current(), @plan.months, today.date)
}

// After a save has failed, the newest log is only in this tab.
task guard_unsaved_log {
  run while @saved.has_failed

  await router.ask_before_leaving("Your latest changes couldn't be saved. Leave anyway?")
}

pub fn stored_text() -> Text? { Storage.get(:unsent, log_key) }

// It's none if the stored log can't be read.
pub fn stored_book() -> Logbook? { saved_text.read(stored_text() else return Logbook()) }

// A tab that was asleep may have missed another's saves. Returns the text that's stored now.
pub fn catch_up() -> Text? {
  @saved.read_again()
  @was_found_unreadable = @saved.has_failed and stored_book() is none
  stored_text()
}

// `seen` is what catch_up gave before she was asked. Returns false if the log has changed since.
pub fn replace_book(next: Logbook, seen: Text?) -> Bool {
  if stored_text() != seen {
    toasts.show("Another tab has just changed your log, so it was kept.", kind: :error)
    return false
  }

  undo.withdraw_offers()
  @saved.set(next)

  // The slot doesn't write its default over text that it can't read.
  if @is_unreadable and next == Logbook() { _ = Storage.set(:unsent, log_key, none) }
  @was_found_unreadable = false
  true
}

// Every other write goes through here. An unreadable log may hold her newest courses, and the slot
// would replace it with the last one that it could read.
pub fn change_book<R: Owned>(change: pure fn(edit Logbook) -> R fails Problem) -> R {
  _ = catch_up()
  if @is_unreadable {
    fail Problem { message: "Your saved log can't be read, so nothing was changed." }
  }

  @saved.change(change)
}

pub fn save_license(license: License, seen: License?) {
  change_book(it => it.save_license(license, seen: seen))
}

pub fn save_course(course: Course, seen: Course?) {
  change_book(it => it.save_course(course, seen: seen))
}

fn refuse(problem: Problem) { toasts.show(problem.message, kind: :error) }

pub fn settle(seen: License, at: Int, settled: Hours) {
  change_book(it => it.settle(seen, at, settled)) catch problem { refuse(problem) }
}

pub fn set_busy(month: Int, is_busy: Bool) {
  change_book(it => it.set_busy(month, is_busy)) catch problem { refuse(problem) }
}

pub fn keep_example() {
  change_book(it => it.set_example(false)) catch problem { refuse(problem) }
}
