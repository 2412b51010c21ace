import json { Json }
import time
import ./course { Course, Day, Format }
import ./hours { Hours }

pub data Minimum is Json { subject: Text, hours: Hours }

// Courses taken in person have no cap, so there's always a way to earn the hours that are missing.
pub data License is Json {
  key id: Text,
  name: Text,
  starts_on: Day,
  due_on: Day,
  // The hours for the whole cycle, which include those of the minimums.
  required: Hours,
  minimums: List<Minimum> = [],
  caps: Map<Format, Hours> = Map(),
} where not caps.has(:live)

// A cycle includes both its first day and its deadline.
pub fn License.covers(self, day: time.Date) -> Bool { @starts_on <= day <= @due_on }

pub fn License.accepts(self, course: Course) -> Bool {
  @covers(course.taken_on) and not course.refused_by.has(@id)
}
