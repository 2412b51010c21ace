// The saved logbook, today's date, and what follows from them.
import locale
import storage
import time { Date }
import ./rules/logbook { Logbook }
import ./rules/pace
import ./rules/plan { Plan }

// A training record should outlast a browser's crash, which is what this area is for.
live saved = storage.slot("logbook", Logbook(), area: :unsent)

pub var today = local_today()

pub live book = @saved.value
pub live standings = @book.standings()

live last_deadline = @book.licenses.map(license => license.due_on).max() else @today

pub live schedule =
  Plan(pace.calendar(@today, @last_deadline, @book.busy_months, @book.courses), @standings)

fn local_today() -> Date {
  locale.local_date(Clock.now()) else panic("the clock has a date")
}

// A tab may stay open for weeks.
task follow_the_date {
  loop {
    await sleep(1m)
    if local_today() != @today { @today = local_today() }
  }
}

pub fn replace_book(next: Logbook) { @saved.set(next) }
