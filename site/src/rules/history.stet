// Where a license stands in each of its cycles, and the hours that carry from one to the next.
import ./course { Course }
import ./hours { Hundredths }
import ./license { Cycle, License, cycle_of }
import ./rulebook
import ./standing { Standing }

// Each standing is at its cycle's position, so the oldest comes first and the current one last.
pub type History { pub readonly license: License, pub readonly cycles: List<Standing> }
  claim @cycles.size == @license.kept.size + 1
  claim every at, standing in @cycles { is_cycle_at(standing, @license, at) }
  claim every standing in @cycles { has_none_refused(standing, @license) }
  claim every at, standing in @cycles { standing.carried == carried_into(@cycles, at) }

spec fn is_cycle_at(standing: Standing, license: License, at: Int) -> Bool {
  identical(standing.cycle, cycle_of(license, at))
    and if at == 0 {
      standing.previous is none
    } else {
      standing.previous is some(previous) and identical(previous, cycle_of(license, at - 1))
    }
}

spec fn has_none_refused(standing: Standing, license: License) -> Bool {
  every credit in standing.credits { not credit.course.refused_by.has(license.id) }
}

pub spec fn carried_into(cycles: [Standing], at: Int) -> Int {
  if at == 0 { return 0 }
  ended = cycles[at - 1]
  rulebook.carry(ended.cycle, ended.counted, ended.shortfall, cycles[at].cycle)
}

// Each cycle is given all that the license accepts, and makes the best of those that fall in it.
pub spec fn is_best_in_each(history: History, log: [Course]) -> Bool {
  accepted = rulebook.accepted_by(history.license, log)
  every standing in history.cycles { rulebook.is_best(standing.cycle, accepted, standing.credits) }
}

pub fn History.new(license: License, courses: [Course]) -> History {
  claim identical(result.license, license), is_best_in_each(result, courses)

  accepted = courses.filter(course => license.accepts(course))
  prove identical(accepted, rulebook.accepted_by(license, courses))
  var cycles = List<Standing>()
  for at in 0..=license.current_at() {
    invariant every it in cycles { rulebook.is_best(it.cycle, accepted, it.credits) }

    cycle = license.cycle(at)
    cycles.push(
      if cycles.last() is some(ended) {
        Standing(cycle, accepted, previous: ended.cycle, carried: carry(ended, cycle))
      } else {
        Standing(cycle, accepted)
      }
    )
  }

  prove every it in cycles { has_none_refused(it, license) } by {
    counts_only_accepted(it, license, courses)
  }

  History { license, cycles }
}

proof fn counts_only_accepted(standing: Standing, license: License, log: [Course]) {
  require rulebook.is_best(standing.cycle, rulebook.accepted_by(license, log), standing.credits)
  claim has_none_refused(standing, license)
}

fn carry(ended: Standing, next: Cycle) -> Hundredths {
  claim result == rulebook.carry(ended.cycle, ended.counted, ended.shortfall, next)

  limit = next.carry_limit else return 0
  if ended.shortfall > 0 or ended.cycle.due_on.plus_days(1) != next.starts_on { return 0 }
  spare = ended.counted - ended.cycle.required.units
  min(spare, min(limit.units, next.any_subject()))
}

pub fn History.current(self) -> read Standing {
  claim identical(result.cycle, @license.current())

  @cycles[@license.current_at()]
}

pub fn History.kept(self) -> [Standing] { @cycles[..@license.kept.size] }

// The hours that went from this cycle into the next.
pub fn History.carried_on(self, at: Int) -> Hundredths {
  if @license.is_kept(at) { @cycles[at + 1].carried } else { 0 }
}

// The hours of her courses that count, in all of the cycles. A carried hour counts only where it
// was earned.
pub fn History.earned(self) -> Hundredths {
  claim result == @cycles.sum(standing => standing.credits.sum(rulebook.counted))

  @cycles.sum(standing => standing.counted - standing.carried)
}
