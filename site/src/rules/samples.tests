// Short ways for tests to write licenses and courses.
import json { Json }
import time
import ./course { Course, Day, Format }
import ./hours { Figure, Hours }
import ./license { Cycle, License, Minimum }

pub fn day(text: Str) -> Day { time.Date.parse(text) else panic("that isn't a date") }

// A license whose cycle is the year 2027.
pub fn license_for(
  required: Hours,
  minimums: [(Str, Hours)] = [],
  caps: [(Format, Hours)] = [],
) -> License {
  License {
    id: "cpa",
    name: "CPA",
    starts_on: day("2027-01-01"),
    due_on: day("2027-12-31"),
    required,
    minimums: minimums.map(((subject, hours)) => Minimum { subject, hours }),
    caps: Map.of(caps, cap => cap),
  }
}

// That license's cycle.
pub fn cycle_for(
  required: Hours,
  minimums: [(Str, Hours)] = [],
  caps: [(Format, Hours)] = [],
) -> Cycle {
  license_for(required, minimums, caps).current()
}

// Its cycle is 2026 and 2027.
pub const capped_cpa = License {
  ..license_for(40, [("Ethics", 4)], [(:self_study, 10), (:webinar, 5)]),
  starts_on: day("2026-01-01"),
}

// A license whose cycle began with 2026.
pub fn license_due(required: Hours, due_on: Str, name: Str = "CPA") -> License {
  License { id: name, name, starts_on: day("2026-01-01"), due_on: day(due_on), required }
}

// A cycle of one calendar year.
pub fn year_of(year: Int, required: Hours, minimums: [(Str, Hours)] = []) -> Cycle {
  Cycle {
    ..cycle_for(required, minimums),
    starts_on: day("{year}-01-01"),
    due_on: day("{year}-12-31"),
  }
}

pub fn carrying(cycle: Cycle, limit: Hours?) -> Cycle { Cycle { ..cycle, carry_limit: limit } }

pub fn license_with(cycles: [Cycle], name: Str = "CPA") -> License {
  License.from_cycles(name.lower_ascii(), name, cycles)
}

// A course that was taken early in 2027.
pub fn course_of(hours: Hours, subjects: List<Text> = [], format: Format = :live) -> Course {
  title = "{format.label} {subjects.join(" and ")}"
  Course { id: title, title, taken_on: day("2027-01-04"), hours, format, subjects }
}

pub fn taken(title: Str, date: Str, hours: Hours, subjects: List<Text> = []) -> Course {
  Course { id: title, title, taken_on: day(date), hours, format: :live, subjects }
}

pub fn studied(title: Str, date: Str, hours: Hours, subjects: List<Text> = []) -> Course {
  Course { ..taken(title, date, hours, subjects), format: :self_study }
}

data SavedLog is Json { licenses: List<License>, courses: List<Course> }

// A log as it's saved, with none of the logbook's checks.
pub fn saved_log(licenses: List<License>, courses: List<Course> = []) -> Text {
  json.encode(SavedLog { licenses, courses })
}

// Generated cases have few subjects and small hours, so that courses often compete.
pub type Topic = ethics | tax | audit | fraud
pub type Halves = Int where 0 <= it <= 9

pub fn halves(count: Halves) -> Hours { Figure.units(count * 50) }

// These run over a year's end and a leap day.
pub type DaysOn = Int where 0 <= it <= 160

pub fn winter_day(days: DaysOn) -> Day {
  day("2027-11-25").plus_days(days) else panic("it's in 2027 or 2028")
}

pub data WinterCycle { from: DaysOn, to: DaysOn, quarter_hours: u8 }

pub fn WinterCycle.cycle(self) -> Cycle {
  Cycle {
    ..cycle_for(Figure.units(Int(@quarter_hours) * 25)),
    starts_on: winter_day(min(@from, @to)),
    due_on: winter_day(max(@from, @to)),
  }
}

pub type AnyMonth = Int where 1 <= it <= 12

pub data SmallCourse { length: Halves, topics: Set<Topic>, format: Format }

pub fn SmallCourse.course(self) -> Course {
  course_of(
    halves(@length),
    Topic.all.filter(topic => @topics.has(topic)).map(topic => topic.name),
    @format,
  )
}

pub data SmallCycle { electives: Halves, minimums: Map<Topic, Halves>, caps: Map<Format, Halves> }

pub fn SmallCycle.cycle(self) -> Cycle {
  minimums = @minimums.map((topic, length) => (topic.name, halves(length)))
  required = halves(@electives) + minimums.sum(minimum => minimum.1)
  caps = @caps.map((format, length) => (format, halves(length)))
  cycle_for(required, minimums, caps.filter(cap => cap.0 != :live))
}
