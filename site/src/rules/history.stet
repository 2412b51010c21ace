// Where a license stands in each of its cycles.
import ./course { Course }
import ./hours { Hundredths }
import ./license { License }
import ./rulebook
import ./standing { Standing }

// The oldest cycle comes first, and the current one last.
pub type History { pub readonly license: License, pub readonly cycles: List<Standing> }
  claim @cycles.size == @license.kept.size + 1
  claim every at, standing in @cycles { identical(standing.license, @license.as_of(at)) }

// Each cycle is given the whole log, and makes the best of the courses that fall in it.
pub spec fn is_best_in_each(history: History, log: [Course]) -> Bool {
  every standing in history.cycles { rulebook.is_best(standing.license, log, standing.credits) }
}

pub fn History.new(license: License, courses: [Course]) -> History {
  claim identical(result.license, license), is_best_in_each(result, courses)

  var cycles = List<Standing>()
  for at in 0..=license.kept.size { cycles.push(Standing(license.as_of(at), courses)) }

  History { license, cycles }
}

pub fn History.current(self) -> read Standing {
  claim identical(result.license, @license)

  @cycles[@license.kept.size]
}

pub fn History.kept(self) -> [Standing] { @cycles[..@license.kept.size] }

// The hours of her courses that count, in all of the cycles.
pub fn History.earned(self) -> Hundredths {
  claim result == @cycles.sum(standing => standing.credits.sum(rulebook.counted))

  @cycles.sum(standing => standing.counted)
}
