// Decides which hours are over a cap. They're the latest, unless the minimums can't do without
// them.
import ./allocate { fill_minimums }
import ./course { Course, Format }
import ./hours { Figure, Hundredths }
import ./license { License }
import ./tally { Tally }

// Gives each course with just the hours that count. Pass those that the license accepts.
pub fn cut_to_caps(license: License, courses: [Course]) -> List<Course> {
  var tally = Tally(license)
  for course in courses { tally.add(course) }

  if Format.all.all(format => excess(tally, format) <= 0) { return courses }

  fill_minimums(edit tally)
  least_unmet = tally.unmet()
  for at in reverse by_date(courses) { cut(edit tally, at, least_unmet) }

  tally.credits.map(credit => credit.course)
}

// The courses' positions, from the first that was finished. Those of one day go as they were
// logged.
fn by_date(courses: [Course]) -> List<Int> {
  List.filled_by(courses.size, at => at).sorted_by(at => (courses[at].taken_on, at))
}

// How many hours the tally's courses have beyond this format's cap. It's negative if there's room.
fn excess(tally: Tally, format: Format) -> Hundredths {
  cap = tally.license.caps.get(format) else return 0
  tally.taken_as(format) - cap.units
}

// Takes as much of its format's excess out of a course as the minimums can spare.
fn cut(edit tally: Tally, at: Int, least_unmet: Hundredths) {
  hours = tally.credits[at].course.hours.units
  fits = max(hours - excess(tally, tally.credits[at].course.format), 0)
  if fits >= hours { return }

  is_all_spare = tally.credits[at].counted() <= fits
  tally.resize(at, Figure.units(fits))
  if is_all_spare { return }

  // Other courses stand in for it where they can, and it keeps the hours that they can't make up.
  fill_minimums(edit tally)
  needed = tally.unmet() - least_unmet
  if needed > 0 {
    tally.resize(at, Figure.units(fits + needed))
    fill_minimums(edit tally)
  }
}
