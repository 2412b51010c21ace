// Where a license stands: every figure that its card shows.
import ./allocate { allocate }
import ./course { Course, Format }
import ./hours { Hundredths }
import ./license { License }
import ./rulebook
import ./tally { Credit, Tally }

pub data Progress { subject: Text, required: Hundredths, missing: Hundredths }

// `over` is the hours that were taken, but that the cap keeps from counting.
pub data CapUse { key format: Format, cap: Hundredths, used: Hundredths, over: Hundredths }

pub data Standing {
  license: License,
  credits: List<Credit>,
  subjects: List<Progress>,
  caps: List<CapUse>,
  counted: Hundredths,
  shortfall: Hundredths,
}

pub fn Standing.new(license: License, courses: [Course]) -> Standing {
  claim identical(result.license, license)
  claim rulebook.is_best(license, courses, result.credits)
  claim result.counted == result.credits.sum(rulebook.counted)
  claim result.shortfall == rulebook.shortfall(license, result.credits)
  claim lists_each_gap(license, result.credits, result.subjects)

  tally = allocate(license, courses)
  subjects = progress_by_subject(tally)
  var counted = 0
  for credit in tally.credits { counted += credit.counted() }

  shortfall = max(license.required.units - counted, subjects.sum(progress => progress.missing))
  Standing { license, credits: tally.credits, subjects, caps: cap_uses(tally), counted, shortfall }
}

spec fn lists_each_gap(license: License, credits: [Credit], subjects: [Progress]) -> Bool {
  subjects.size == license.minimums.size and every at, progress in subjects {
    progress.subject == license.minimums[at].subject
      and progress.missing == rulebook.missing(license, credits, at)
  }
}

fn progress_by_subject(tally: Tally) -> List<Progress> {
  claim lists_each_gap(tally.license, tally.credits, result)
  claim result.sum(progress => progress.missing) == rulebook.unmet(tally.license, tally.credits)

  var subjects = List<Progress>()
  for at, minimum in tally.license.minimums {
    subjects.push(Progress {
      subject: minimum.subject,
      required: minimum.hours.units,
      missing: tally.missing(at),
    })
  }

  subjects
}

fn cap_uses(tally: Tally) -> List<CapUse> {
  Format.all.filter_map(format => {
    cap = try tally.license.caps.get(format)
    credits = tally.credits.filter(credit => credit.course.format == format)
    used = tally.counted_as(format)
    CapUse { format, cap: cap.units, used, over: credits.sum(it => it.course.hours.units) - used }
  })
}

// The part of the total that no minimum claims.
pub fn Standing.electives(self) -> Progress {
  Progress {
    subject: "Any subject",
    required: max(@license.required.units - @subjects.sum(progress => progress.required), 0),
    missing: @shortfall - @subjects.sum(progress => progress.missing),
  }
}

pub fn Progress.earned(self) -> Hundredths { @required - @missing }
