import json { Json }
import time
import ./hours { Hours }

// The range catches a year that was mistyped, such as 0027 or 20277.
pub type Day = time.Date where 1980 <= it.year <= 2099, "must be from 1980 to 2099"

// How a course was taken. A license can cap any of these but the first.
pub table Format | label: Str {
  live           | "In person"
  webinar        | "Webinar"
  self_study     | "Self-study"
  teaching       | "Teaching"
}

pub Format is Json

pub data Course is Json {
  key id: Text,
  title: Text,
  sponsor: Text = "",
  taken_on: Day,
  hours: Hours,
  format: Format,
  // Each of the course's hours could count under any one of these.
  subjects: List<Text> = [],
  // The ids of the licenses whose boards don't accept this course.
  refused_by: List<Text> = [],
}
