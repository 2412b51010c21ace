import json { Json }
import time
import ./course { Course, Day, Format }
import ./hours { Hours, Hundredths }

pub data Minimum is Json { subject: Text, hours: Hours }

// One cycle's terms, apart from its license.
pub data Cycle is Json {
  starts_on: Day,
  due_on: Day,
  required: Hours,
  minimums: List<Minimum> = [],
  caps: Map<Format, Hours> = Map(),
  // The most hours that may be carried in from the cycle before. With no limit given, none are.
  carry_limit: Hours? = none,
  // The shortfall that she has settled with the board. It changes no figure.
  settled: Hours = 0,
} where not caps.has(:live)

// The hours that no minimum claims. A saved cycle with a fault may have minimums over its total.
pub fn Cycle.any_subject(self) -> Hundredths {
  max(@required.units - @minimums.sum(minimum => minimum.hours.units), 0)
}

// A cycle includes both its first day and its deadline.
pub fn Cycle.covers(self, day: time.Date) -> Bool { @starts_on <= day <= @due_on }

// A license has its current cycle's terms, and keeps the cycles before that. It repeats the fields
// of Cycle because this is the shape of every saved log and backup, some of them from before cycles
// were kept. So a new term goes in both types, and in `new` and `current` below.
// Courses taken in person have no cap, so there's always a way to earn the hours that are missing.
pub data License is Json {
  key id: Text,
  name: Text,
  starts_on: Day,
  due_on: Day,
  // The hours for the whole cycle, which include those of the minimums.
  required: Hours,
  minimums: List<Minimum> = [],
  caps: Map<Format, Hours> = Map(),
  carry_limit: Hours? = none,
  settled: Hours = 0,
  // The oldest comes first.
  kept: List<Cycle> = [],
} where not caps.has(:live)

pub fn License.new(id: Str, name: Str, kept: [Cycle], current: Cycle) -> License {
  claim result.id == id, result.name == name
  claim identical(result.kept, kept), identical(result.current(), current)

  Cycle { starts_on, due_on, required, minimums, caps, carry_limit, settled } = current
  License { id, name, starts_on, due_on, required, minimums, caps, carry_limit, settled, kept }
}

pub fn License.current(self) -> Cycle {
  License { starts_on, due_on, required, minimums, caps, carry_limit, settled, .. } = self
  Cycle { starts_on, due_on, required, minimums, caps, carry_limit, settled }
}

// A cycle is known by its position, which the code calls `at`. The oldest is 0, and the current one
// comes after the kept ones.
pub fn License.current_at(self) -> Int { @kept.size }

pub fn License.is_kept(self, at: Int) -> Bool { at < @kept.size }

pub fn License.cycle(self, at: Int) -> Cycle {
  require 0 <= at <= @kept.size
  claim identical(result, cycle_of(self, at))

  if @is_kept(at) { @kept[at] } else { @current() }
}

// Claims use this, since it can't panic.
pub spec fn cycle_of(license: License, at: Int) -> Cycle {
  license.kept.get(at) else license.current()
}

pub fn License.cycles(self) -> List<Cycle> { @kept + [@current()] }

// The last of the cycles is the current one.
pub fn License.from_cycles(id: Str, name: Str, cycles: [Cycle]) -> License {
  require not cycles.is_empty()

  License(id, name, cycles[..cycles.size - 1], cycles[cycles.size - 1])
}

// Positions shift when another tab removes a cycle, so a bookmark finds the position again.
pub type Bookmark = current | kept(starts_on: time.Date)

pub fn License.bookmark(self, at: Int) -> Bookmark {
  if @is_kept(at) { :kept(@kept[at].starts_on) } else { :current }
}

// It's none if the bookmark's cycle is no longer kept.
pub fn License.position_of(self, bookmark: Bookmark) -> Int? {
  match bookmark {
    :current => @current_at()
    :kept(starts_on) => @kept.find_where(cycle => cycle.starts_on == starts_on)
  }
}

// She unticks a course for a whole license, whichever cycle it falls in.
pub fn License.accepts(self, course: Course) -> Bool { not course.refused_by.has(@id) }
