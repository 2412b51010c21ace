// Where a license stands in each of its cycles, and the hours that carry from one to the next.
import ./course { Course }
import ./hours { Hundredths }
import ./license { License, is_as_of }
import ./rulebook
import ./standing { Standing }

// The oldest cycle comes first, and the current one last.
pub type History { pub readonly license: License, pub readonly cycles: List<Standing> }
  claim @cycles.size == @license.kept.size + 1
  claim every at, standing in @cycles { is_as_of(standing.license, @license, at) }
  claim every at, standing in @cycles { standing.carried == carried_into(@cycles, at) }

pub spec fn carried_into(cycles: [Standing], at: Int) -> Int {
  if at == 0 { return 0 }
  ended = cycles[at - 1]
  rulebook.carry(ended.license, ended.counted, ended.shortfall, cycles[at].license)
}

// Each cycle is given the whole log, and makes the best of the courses that fall in it.
pub spec fn is_best_in_each(history: History, log: [Course]) -> Bool {
  every standing in history.cycles { rulebook.is_best(standing.license, log, standing.credits) }
}

pub fn History.new(license: License, courses: [Course]) -> History {
  claim identical(result.license, license), is_best_in_each(result, courses)

  var cycles = List<Standing>()
  for at in 0..=license.kept.size {
    terms = license.as_of(at)
    carried = if at == 0 { 0 } else { carry(cycles[at - 1], terms) }
    cycles.push(Standing(terms, courses, carried: carried))
  }

  History { license, cycles }
}

fn carry(ended: Standing, next: License) -> Hundredths {
  claim result == rulebook.carry(ended.license, ended.counted, ended.shortfall, next)

  limit = next.carry_limit else return 0
  if ended.shortfall > 0 or ended.license.due_on.plus_days(1) != next.starts_on { return 0 }
  spare = ended.counted - ended.license.required.units
  min(spare, min(limit.units, next.any_subject()))
}

pub fn History.current(self) -> read Standing {
  claim identical(result.license, @license)

  @cycles[@license.kept.size]
}

pub fn History.kept(self) -> [Standing] { @cycles[..@license.kept.size] }

// The hours that went from this cycle into the next.
pub fn History.carried_on(self, at: Int) -> Hundredths {
  if @license.is_kept(at) { @cycles[at + 1].carried } else { 0 }
}

// The hours of her courses that count, in all of the cycles. A carried hour counts only where it
// was earned.
pub fn History.earned(self) -> Hundredths {
  claim result == @cycles.sum(standing => standing.credits.sum(rulebook.counted))

  @cycles.sum(standing => standing.counted - standing.carried)
}
