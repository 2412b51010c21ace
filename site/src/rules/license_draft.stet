// A license and one of its cycles as they're being typed, and the checks that make them real.
import time { Date }
import unicode
import ./checks { Problem }
import ./course { Day, Format }
import ./hours { Hours, figure, read_hours }
import ./license { Cycle, License, Minimum }
import ./logbook { Logbook }
import ./names { is_blank }
import ./spellings { Spellings }
import ./subjects

pub data MinimumDraft { subject: Text = "", hours: Hours? = none }

// A blank cap means that there's none, so the text is kept to tell that from a mistake.
pub data CapDraft { key format: Format, typed: Text }

pub data LicenseDraft {
  id: Text,
  name: Text = "",
  starts_on: Day? = none,
  due_on: Day? = none,
  required: Hours? = none,
  minimums: List<MinimumDraft> = [MinimumDraft {}],
  caps: List<CapDraft>,
  carry_limit: Text = "",
  // The form has no field for this, and only keeps it.
  settled: Hours = 0,
  // The saved license, as it was when she opened it. The form leaves its other cycles as they are.
  seen: License? = none,
  // This cycle's position. The next cycle has the one after the current cycle's.
  at: Int = 0,
}

pub fn LicenseDraft.new(id: Str) -> LicenseDraft { LicenseDraft { id, caps: cap_drafts(Map()) } }

pub fn LicenseDraft.for_cycle(license: License, at: Int) -> LicenseDraft {
  cycle = license.cycle(at)
  LicenseDraft {
    id: license.id,
    name: license.name,
    starts_on: cycle.starts_on,
    due_on: cycle.due_on,
    required: cycle.required,
    minimums: cycle.minimums.map(it => MinimumDraft { subject: it.subject, hours: it.hours }),
    caps: cap_drafts(cycle.caps),
    carry_limit: typed_limit(cycle.carry_limit),
    settled: cycle.settled,
    seen: license,
    at,
  }
}

// The next cycle starts the day after the deadline, and runs for as many months as this one.
pub fn LicenseDraft.for_next_cycle(license: License) -> LicenseDraft {
  start = license.due_on.plus_days(1) else panic("a Day is far from the calendar's end")
  months = max(license.starts_on.months_until(start), 1)
  end = start.plus_months(months)?.plus_days(-1) else panic("a Day is far from the calendar's end")
  LicenseDraft {
    ..LicenseDraft.for_cycle(license, license.current_at()),
    starts_on: Day.of(start),
    due_on: Day.of(end),
    settled: 0,
    at: license.current_at() + 1,
  }
}

// Which of its license's cycles a draft is for.
pub type Target = only_cycle | current_cycle | kept_cycle | next_cycle

pub fn LicenseDraft.target(self) -> Target {
  license = @seen else return :only_cycle
  if license.is_kept(@at) { return :kept_cycle }
  if @at > license.current_at() { return :next_cycle }
  if license.kept.is_empty() { :only_cycle } else { :current_cycle }
}

fn cap_drafts(caps: Map<Format, Hours>) -> List<CapDraft> {
  Format.all
    .filter(format => format != :live)
    .map(format => CapDraft { format, typed: typed_limit(caps.get(format)) })
}

fn typed_limit(limit: Hours?) -> Text { limit.map(it => figure(it.units)) else "" }

pub fn LicenseDraft.finish(self, book: Logbook, today: Date) -> License {
  claim if succeeds {
    checks.is_free_name(result.id, result.name, book.licenses)
      and checks.is_valid_cycle(result, @at)
  }

  claim if succeeds and @at < result.kept.size { result.kept[@at].due_on < today }

  name = unicode.trim(@name)
  checks.check_name(@id, name, book.licenses)
  starts_on = @starts_on else fail Problem { message: "Enter the day that the cycle starts." }
  due_on = @due_on else fail Problem { message: "Enter the deadline." }
  if @target() == :kept_cycle { checks.check_ended(due_on, today) }
  minimums = finish_minimums(@minimums, subjects.offered(book))
  caps = finish_caps(@caps)
  carry_limit = finish_limit("Most hours carried in", @carry_limit)
  required = @required else 0
  cycle = Cycle { starts_on, due_on, required, minimums, caps, carry_limit, settled: @settled }
  var cycles: List<Cycle> = @seen?.cycles() else []
  if @at == cycles.size { cycles.push(cycle) } else { cycles[@at] = cycle }
  license = License.from_cycles(@id, name, cycles)
  checks.check_cycle(license, @at)
  license
}

// A row that's wholly blank is left out.
fn finish_minimums(rows: [MinimumDraft], offered: Spellings) -> List<Minimum> {
  rows.filter_map(row => {
    subject = offered.spell(row.subject)
    if subject.is_empty() and row.hours is none { return none }
    Minimum { subject, hours: row.hours else 0 }
  })
}

fn finish_caps(rows: [CapDraft]) -> Map<Format, Hours> {
  var caps = Map<Format, Hours>()
  for row in rows {
    caps[row.format] = finish_limit("{row.format.label} cap", row.typed) else continue
  }

  caps
}

// It's none if the field is blank.
fn finish_limit(label: Str, typed: Str) -> Hours? {
  if is_blank(typed) { return none }
  read_hours(typed) else fail Problem {
    message: "{label}: enter hours from 0 to 1000, such as 12.25, or leave it blank.",
  }
}
