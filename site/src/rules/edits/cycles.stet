// Removing one of a license's cycles, putting it back and settling it.
part of logbook

// If the current cycle goes, the newest kept one takes its place. `seen` is the license as it was
// when she chose the cycle.
pub fn Logbook.remove_cycle(edit self, seen: License, at: Int) {
  require seen.kept.size > 0, 0 <= at <= seen.kept.size
  claim if succeeds { (old @licenses).has(seen) } else { identical(self, old self) }
  claim identical(self, Logbook { ..old self, licenses: @licenses })

  claim if succeeds {
    any saved in @licenses {
      saved.id == seen.id
        and saved.kept.size == seen.kept.size - 1
        and every it in 0..seen.kept.size {
          is_respelled_cycle(cycle_of(saved, it), cycle_of(seen, if it < at { it } else { it + 1 }))
        }
    }
  }

  var cycles = seen.cycles()
  _ = cycles.remove(at)
  @save_cycles(seen, cycles)
}

// A removed cycle goes back by its dates, among the cycles that its license has by now.
pub fn Logbook.put_cycle_back(edit self, id: Str, cycle: Cycle, today: Date) {
  claim if fails { identical(self, old self) }
  claim identical(self, Logbook { ..old self, licenses: @licenses })

  saved = copy @licenses.first_where(license => license.id == id)
    else fail Problem { message: "Its license has been deleted." }
  var cycles = saved.cycles()
  at = cycles.count(other => other.starts_on < cycle.starts_on)
  cycles.insert(at, cycle)
  checks.check_cycle(License.from_cycles(id, saved.name, cycles), at)

  // Either this cycle is kept, or it's the newest, and the one that was current is.
  checks.check_ended(cycles[min(at, saved.kept.size)].due_on, today)
  @save_cycles(saved, cycles)
}

// Records how much of a kept cycle's shortfall she has settled with the board. 0 unmarks it.
pub fn Logbook.settle(edit self, seen: License, at: Int, settled: Hours) {
  require 0 <= at < seen.kept.size
  claim if succeeds { (old @licenses).has(seen) } else { identical(self, old self) }
  claim identical(self, Logbook { ..old self, licenses: @licenses })

  var cycles = seen.cycles()
  cycles[at].settled = settled
  @save_cycles(seen, cycles)
}

// Unlike a form's Save, this doesn't bring back a license that another tab has deleted.
fn Logbook.save_cycles(edit self, seen: License, cycles: [Cycle]) {
  if not @licenses.has(seen) { fail out_of_date("license") }
  @save_license(License.from_cycles(seen.id, seen.name, cycles), seen: copy seen)
}
