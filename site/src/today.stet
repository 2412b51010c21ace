// Today's date, where she is.
import locale
import time { Date }

// This is the date to draw. It may be a minute behind the clock, so a handler calls read_clock.
pub var date = local_today()

fn local_today() -> Date {
  locale.local_date(Clock.now()) else panic("the clock has a date")
}

// Returns the clock's date, and brings the page up to it.
pub fn read_clock() -> Date {
  now = local_today()
  if now != @date { @date = now }
  now
}

// A tab may stay open for weeks.
task follow_the_date {
  loop {
    await sleep(1m)
    _ = read_clock()
  }
}
