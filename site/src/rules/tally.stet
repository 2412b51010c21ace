// How one cycle counts a log of courses. Courses and minimums are known here by their positions.
import ./course { Course, Format }
import ./hours { Hours, Hundredths }
import ./license { Cycle }
import ./rulebook

// What one course gives to one cycle.
pub data Credit {
  course: Course,
  // The hours under each of the cycle's minimums.
  placed: List<Hundredths>,
  // The hours that only count toward the cycle's total.
  elective: Hundredths = 0,
}

pub fn Credit.counted(self) -> Hundredths { @placed.sum() + @elective }

// Only this file can change a Tally, so no search for a better one can break the rules.
pub type Tally { pub readonly cycle: Cycle, pub readonly credits: List<Credit> }
  claim rulebook.is_allowed(@cycle, @credits)

pub fn Tally.new(cycle: Cycle) -> Tally { Tally { cycle, credits: [] } }

// None of the course's hours count until they're placed.
pub fn Tally.add(edit self, course: Course) {
  proved require @cycle.covers(course.taken_on)

  @credits.push(Credit { course, placed: List.filled(@cycle.minimums.size, 0) })
}

// Gives a course another length. If it's less than the hours that were counted, none of them are.
pub fn Tally.resize(edit self, course: Int, hours: Hours) {
  spec was = (old @credits)[course]
  spec resized = Course { ..was.course, hours }
  claim identical(@cycle, old @cycle)
  claim @credits == (old @credits).with_item_at(course, @credits[course])
  claim @credits[course].course == resized, @credits[course].elective <= was.elective
  claim if rulebook.counted(was) <= hours.units {
    @credits[course] == Credit { ..was, course: resized }
  }

  var credit = copy @credits[course]
  credit.course.hours = hours
  if credit.counted() > hours.units {
    credit = Credit { course: credit.course, placed: List.filled(@cycle.minimums.size, 0) }
  }

  @credits[course] = credit
}

pub fn Tally.fits(self, course: Int, minimum: Int) -> Bool {
  @credits[course].course.subjects.has(@cycle.minimums[minimum].subject)
}

// The hours of a course that don't count yet.
pub fn Tally.spare(self, course: Int) -> Hundredths {
  credit = @credits[course]
  credit.course.hours.units - credit.counted()
}

pub fn Tally.missing(self, minimum: Int) -> Hundredths {
  claim result == rulebook.missing(@cycle, @credits, minimum)

  @cycle.minimums[minimum].hours.units - @credits.sum(credit => credit.placed[minimum])
}

// The hours that are missing from all of the minimums.
pub fn Tally.unmet(self) -> Hundredths {
  claim result == rulebook.unmet(@cycle, @credits)

  var sum = 0
  for minimum in 0..@cycle.minimums.size { sum += @missing(minimum) }

  sum
}

pub fn Tally.taken_as(self, format: Format) -> Hundredths {
  @credits.sum(it => if it.course.format == format { it.course.hours.units } else { 0 })
}

pub fn Tally.counted_as(self, format: Format) -> Hundredths {
  claim result == rulebook.counted_as(@credits, format)

  var sum = 0
  for credit in @credits {
    if credit.course.format == format { sum += credit.counted() }
  }

  sum
}

// How many more hours of this format could count, or none if it has no cap.
pub fn Tally.room(self, format: Format) -> Hundredths? {
  cap = try @cycle.caps.get(format)
  cap.units - @counted_as(format)
}

// The spare hours of a course that still fit under its cap.
pub fn Tally.usable(self, course: Int) -> Hundredths {
  room = @room(@credits[course].course.format) else return @spare(course)
  min(@spare(course), room)
}

pub fn Tally.place(edit self, course: Int, minimum: Int, hours: Hundredths) {
  require @fits(course, minimum), 0 <= hours <= min(@usable(course), @missing(minimum))

  @credits[course].placed[minimum] += hours
}

// Takes hours back out of a minimum, so that they're spare again.
pub fn Tally.withdraw(edit self, course: Int, minimum: Int, hours: Hundredths) {
  require 0 <= hours <= @credits[course].placed[minimum]

  @credits[course].placed[minimum] -= hours
}

// Counts all of a course's usable hours toward the total.
pub fn Tally.count_as_elective(edit self, course: Int) {
  hours = @usable(course)
  @credits[course].elective += hours
}
