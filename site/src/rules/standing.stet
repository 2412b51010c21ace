// Where a license stands in one cycle: every figure that its card shows.
import ./allocate { allocate }
import ./checks
import ./course { Course, Format }
import ./hours { Hundredths }
import ./license { Cycle }
import ./names
import ./rulebook
import ./tally { Credit, Tally }

pub data Progress { subject: Text, required: Hundredths, missing: Hundredths }

// `over` is the hours that were taken, but that the cap keeps from counting.
pub data CapUse { key format: Format, cap: Hundredths, used: Hundredths, over: Hundredths }

pub type Standing {
  pub readonly cycle: Cycle,
  // The cycle before it, which any carried hours came from.
  pub readonly previous: Cycle?,
  pub readonly credits: List<Credit>,
  pub readonly subjects: List<Progress>,
  pub readonly caps: List<CapUse>,
  // These are part of the hours counted.
  pub readonly carried: Hundredths,
  pub readonly counted: Hundredths,
  pub readonly shortfall: Hundredths,
}
  claim rulebook.is_allowed(@cycle, @credits), rulebook.only_caps_hold_back(@cycle, @credits)
  claim rulebook.fills_caps_by_date(@cycle, @credits)
  claim 0 <= @carried <= rulebook.any_subject(@cycle), @carried == 0 or @previous is not none
  claim @counted == @carried + @credits.sum(rulebook.counted)
  claim @shortfall == rulebook.shortfall(@cycle, @credits, @carried)
  claim lists_each_gap(@cycle, @credits, @subjects), lists_each_cap(@cycle, @credits, @caps)

// Carried hours need a cycle to come from, and have to fit outside the minimums.
pub fn can_carry_in(cycle: Cycle, previous: Cycle?, hours: Hundredths) -> Bool {
  hours == 0 or (previous is not none and 0 < hours <= cycle.any_subject())
}

// Pass the courses that the cycle's license accepts, as History does.
pub fn Standing.new(
  cycle: Cycle,
  courses: [Course],
  previous: Cycle? = none,
  carried: Hundredths = 0,
) -> Standing {
  require can_carry_in(cycle, previous, carried)
  claim identical(result.cycle, cycle),
    identical(result.previous, previous),
    result.carried == carried
  claim rulebook.is_best(cycle, courses, result.credits)

  tally = allocate(cycle, courses)
  subjects = progress_by_subject(tally)
  var counted = carried
  for credit in tally.credits { counted += credit.counted() }

  shortfall = max(cycle.required.units - counted, subjects.sum(progress => progress.missing))
  caps = cap_uses(tally)
  Standing { cycle, previous, credits: tally.credits, subjects, caps, carried, counted, shortfall }
}

spec fn lists_each_gap(cycle: Cycle, credits: [Credit], subjects: [Progress]) -> Bool {
  subjects.size == cycle.minimums.size and every at, progress in subjects {
    progress.subject == cycle.minimums[at].subject
      and progress.required == cycle.minimums[at].hours.units
      and progress.missing == rulebook.missing(cycle, credits, at)
  }
}

fn progress_by_subject(tally: Tally) -> List<Progress> {
  claim lists_each_gap(tally.cycle, tally.credits, result)
  claim result.sum(progress => progress.missing) == rulebook.unmet(tally.cycle, tally.credits)

  var subjects = List<Progress>()
  for at, minimum in tally.cycle.minimums {
    subjects.push(Progress {
      subject: minimum.subject,
      required: minimum.hours.units,
      missing: tally.missing(at),
    })
  }

  subjects
}

// Each cap is listed once, and any hours that it doesn't count are beyond it.
spec fn lists_each_cap(cycle: Cycle, credits: [Credit], caps: [CapUse]) -> Bool {
  caps.map(use => use.format) == Format.all.filter(format => cycle.caps.has(format))
    and every use in caps { is_true_of_cap(cycle, credits, use) }
}

spec fn is_true_of_cap(cycle: Cycle, credits: [Credit], use: CapUse) -> Bool {
  taken = rulebook.taken_as(credits, use.format)
  cycle.caps.get(use.format)?.units == use.cap
    and use.used == rulebook.counted_as(credits, use.format)
    and use.used == min(taken, use.cap)
    and use.over == taken - use.used
}

fn cap_uses(tally: Tally) -> List<CapUse> {
  proved require rulebook.only_caps_hold_back(tally.cycle, tally.credits)
  claim lists_each_cap(tally.cycle, tally.credits, result)

  var caps = List<CapUse>()
  for format in Format.all {
    if cap_use(tally, format) is some(use) { caps.push(use) }
  }

  caps
}

fn cap_use(tally: Tally, format: Format) -> CapUse? {
  proved require rulebook.only_caps_hold_back(tally.cycle, tally.credits)
  claim (result is not none) == tally.cycle.caps.has(format)
  claim if result is some(use) {
    use.format == format and is_true_of_cap(tally.cycle, tally.credits, use)
  }

  cap = try tally.cycle.caps.get(format)
  taken = tally.taken_as(format)
  used = tally.counted_as(format)
  CapUse { format, cap: cap.units, used, over: taken - used }
}

// The rows of a license's card.
pub fn Standing.rows(self) -> List<Progress> {
  claim result.sum(row => row.missing) == @shortfall
  claim every row in result { 0 <= row.missing <= row.required }
  claim if checks.has_valid_terms(@cycle) {
    result.sum(row => row.required) == @cycle.required.units
  }

  electives = @electives()
  if electives.required > 0 { @subjects + [electives] } else { @subjects }
}

// The part of the total that no minimum claims.
pub fn Standing.electives(self) -> Progress {
  claim result.required == rulebook.any_subject(@cycle)
  claim result.missing
    == max(result.required - @carried - @credits.sum(credit => credit.elective), 0)
  claim result.missing + @subjects.sum(progress => progress.missing) == @shortfall

  proof counted_by_subject(@cycle, @credits)
  Progress {
    subject: names.elective_label,
    required: @cycle.any_subject(),
    missing: @shortfall - @subjects.sum(progress => progress.missing),
  }
}

// How many more of a course's hours count than date order alone would give it.
pub fn Standing.ahead(self, at: Int) -> Hundredths {
  require 0 <= at < @credits.size
  claim result == rulebook.ahead(@cycle, @credits, at)

  credit = @credits[at]
  cap = @cycle.caps.get(credit.course.format) else return 0

  // This spares a look at the whole cycle for each course that's all over its cap.
  if credit.counted() == 0 { return 0 }
  Course { format, taken_on, .. } = credit.course
  var taken = 0
  for other, it in @credits {
    invariant taken == rulebook.taken_before(@credits, at, other)

    if it.course.format == format and (it.course.taken_on, other) < (taken_on, at) {
      taken += it.course.hours.units
    }
  }

  max(credit.counted() - max(cap.units - taken, 0), 0)
}

pub spec fn ahead_among(standing: Standing, format: Format, size: Int) -> Int {
  range_list(0, size).sum(at => if standing.credits[at].course.format == format {
    rulebook.ahead(standing.cycle, standing.credits, at)
  } else {
    0
  })
}

// The hours that count ahead under one cap.
pub fn Standing.ahead_as(self, format: Format) -> Hundredths {
  claim result == ahead_among(self, format, @credits.size)

  var sum = 0
  for at, credit in @credits {
    if credit.course.format == format { sum += @ahead(at) }
  }

  sum
}

// It's none if no hours were carried in.
pub fn Standing.carried_from(self) -> Cycle? {
  if @carried == 0 { none } else { @previous }
}

// Whether it's short by more than she has settled with the board.
pub fn Standing.is_unsettled(self) -> Bool { @shortfall > @cycle.settled.units }

pub fn Progress.earned(self) -> Hundredths { @required - @missing }

pub proof fn counted_by_subject(cycle: Cycle, credits: [Credit]) {
  require rulebook.is_allowed(cycle, credits)
  claim credits.sum(rulebook.counted) - credits.sum(credit => credit.elective)
    == cycle.minimums.sum(it => it.hours.units) - rulebook.unmet(cycle, credits)

  prove credits.sum(rulebook.counted)
    == credits.sum(it => it.placed.sum()) + credits.sum(it => it.elective)

  minimums = range_list(0, cycle.minimums.size)
  prove minimums.sum(at => cycle.minimums[at].hours.units)
    == cycle.minimums.sum(it => it.hours.units)
  prove rulebook.unmet(cycle, credits)
    == minimums.sum(at => cycle.minimums[at].hours.units)
      - minimums.sum(at => rulebook.placed_in(credits, at))
  sum_by_rows_or_columns(
    credits,
    minimums,
    (credit, at) => credit.placed.get(at) else 0,
    credit => credit.placed.sum(),
    at => rulebook.placed_in(credits, at),
  )
}
