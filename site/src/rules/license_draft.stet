// A license as it's being typed, and the checks that turn it into a real one.
import unicode
import ./course { Day, Format }
import ./hours { Hours, in_hours }
import ./license { License, Minimum }
import ./logbook { Logbook, is_same_name }

// What's wrong with a form, as a sentence for the person who's filling it in.
pub data Problem { message: Text }

pub data MinimumDraft { subject: Text = "", hours: Hours? = none }
pub data CapDraft { key format: Format, hours: Hours? }

pub data LicenseDraft {
  id: Text,
  name: Text = "",
  starts_on: Day? = none,
  due_on: Day? = none,
  required: Hours? = none,
  minimums: List<MinimumDraft> = [MinimumDraft {}],
  caps: List<CapDraft>,
}

pub fn LicenseDraft.new(id: Str) -> LicenseDraft { LicenseDraft { id, caps: cap_drafts(Map()) } }

pub fn LicenseDraft.from_license(license: License) -> LicenseDraft {
  LicenseDraft {
    id: license.id,
    name: license.name,
    starts_on: license.starts_on,
    due_on: license.due_on,
    required: license.required,
    minimums: license.minimums.map(it => MinimumDraft { subject: it.subject, hours: it.hours }),
    caps: cap_drafts(license.caps),
  }
}

// The next cycle starts the day after the deadline, and runs for as many months as this one.
pub fn LicenseDraft.for_next_cycle(license: License) -> LicenseDraft {
  start = license.due_on.plus_days(1) else panic("a Day is far from the calendar's end")
  months = max(license.starts_on.months_until(start), 1)
  end = start.plus_months(months)?.plus_days(-1) else panic("a Day is far from the calendar's end")
  LicenseDraft {
    ..LicenseDraft.from_license(license),
    starts_on: Day.of(start),
    due_on: Day.of(end),
  }
}

fn cap_drafts(caps: Map<Format, Hours>) -> List<CapDraft> {
  Format.all
    .filter(format => format != :live)
    .map(format => CapDraft { format, hours: caps.get(format) })
}

pub fn LicenseDraft.finish(self, book: Logbook) -> License {
  name = unicode.trim(@name)
  if name.is_empty() { fail Problem { message: "Give the license a name." } }
  if book.licenses.any(other => other.id != @id and is_same_name(other.name, name)) {
    fail Problem { message: "You already have a license with that name." }
  }

  starts_on = @starts_on else fail Problem { message: "Enter the day that the cycle starts." }
  due_on = @due_on else fail Problem { message: "Enter the deadline." }
  if due_on < starts_on {
    fail Problem { message: "The deadline is before the cycle starts." }
  }

  required = @required else 0
  if required == 0 {
    fail Problem { message: "Enter the total hours for the cycle." }
  }

  minimums = finish_minimums(@minimums, book.subjects())
  claimed = minimums.sum(minimum => minimum.hours.units)
  if claimed > required.units {
    fail Problem {
      message: "The minimums add up to {in_hours(claimed)}, which is more than the total.",
    }
  }

  caps = Map.of(@caps.filter_map(cap => (cap.format, try cap.hours)), cap => cap)
  License { id: @id, name, starts_on, due_on, required, minimums, caps }
}

// A row that's wholly blank is left out.
fn finish_minimums(rows: [MinimumDraft], known: [Text]) -> List<Minimum> {
  var minimums = List<Minimum>()
  for row in rows {
    subject = logbook.spelling(row.subject, known)
    if subject.is_empty() and row.hours is none { continue }
    if subject.is_empty() { fail Problem { message: "Each minimum needs a subject." } }
    if minimums.any(other => is_same_name(other.subject, subject)) {
      fail Problem { message: "{subject} is listed twice." }
    }

    least = row.hours else 0
    if least == 0 { fail Problem { message: "Enter the hours for {subject}." } }
    minimums.push(Minimum { subject, hours: least })
  }

  minimums
}
