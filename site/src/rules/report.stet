// A cycle's hours line by line, as a board would ask for them in an audit.
import csv
import fields
import time { Date }
import ./checks
import ./course { Course, Format }
import ./hours { Figure, Hundredths, in_hours }
import ./license { Cycle }
import ./names
import ./rulebook
import ./shares { hours_for }
import ./standing { Standing, ahead_among }
import ./tally { Credit }

pub data Entry {
  id: Text,
  // Hours that were carried over have no course, and are dated from `since` to `date`.
  course_id: Text?,
  since: Date? = none,
  date: Date,
  title: Text,
  sponsor: Text,
  format: Text,
  use: Text,
  hours: Figure,
  counted: Figure,
  // A course's first entry has all of its hours that count ahead of date order.
  ahead: Hundredths = 0,
}

pub Entry is fields.Fields

pub fn Entry.note(self) -> Text? {
  if @ahead == 0 { return none }
  "{in_hours(@ahead)} count ahead of earlier courses under this cap, to fill a minimum."
}

pub spec fn listed_for(entries: [Entry], course_id: Text) -> Int {
  entries.sum(entry => if entry.course_id == course_id { entry.hours.units } else { 0 })
}

pub spec fn earned_by(credits: [Credit], course_id: Text) -> Int {
  credits.sum(credit => if credit.course.id == course_id { credit.course.hours.units } else { 0 })
}

pub spec fn counted_as(entries: [Entry], format: Format) -> Int {
  entries.sum(entry => if entry.format == format.label { entry.counted.units } else { 0 })
}

spec fn noted_as(entries: [Entry], format: Format) -> Int {
  entries.sum(entry => if entry.format == format.label { entry.ahead } else { 0 })
}

pub spec fn counted_under(entries: [Entry], subject: Text) -> Int {
  entries.sum(entry => if entry.use == subject { entry.counted.units } else { 0 })
}

// The checks keep a minimum from having the label of another use.
pub spec fn is_subject(label: Text) -> Bool { label != "Any subject" and label != "Over a cap" }

// The entry describes this course, and counts its hours under no subject that it doesn't cover.
pub spec fn is_true_of(entry: Entry, course: Course) -> Bool {
  entry.course_id == course.id
    and entry.since is none
    and entry.date == course.taken_on
    and entry.title == course.title
    and entry.sponsor == course.sponsor
    and entry.format == course.format.label
    and entry.hours > 0
    and if entry.counted == 0 {
      entry.use == "Over a cap"
    } else {
      entry.counted == entry.hours
        and (entry.use == "Any subject" or course.subjects.has(entry.use))
    }
}

// Of the first `size` courses, those that count ahead are noted, and nothing else is.
spec fn notes_what_is_ahead(entries: [Entry], standing: Standing, size: Int) -> Bool {
  (every entry in entries { entry.ahead >= 0 })
    and (every at in 0..size {
      ahead = rulebook.ahead(standing.cycle, standing.credits, at)
      ahead == 0 or any entry in entries {
        entry.course_id == standing.credits[at].course.id and entry.ahead == ahead
      }
    })
    and every format: Format {
      noted_as(entries, format) == ahead_among(standing, format, size)
    }
}

// The entry has all the hours that were carried in, and the dates of the cycle before.
spec fn is_carried_entry(entry: Entry, standing: Standing) -> Bool {
  standing.previous is some(ended)
    and entry.course_id is none
    and entry.since == ended.starts_on
    and entry.date == ended.due_on
    and entry.title == "Carried over"
    and entry.use == "Any subject"
    and entry.hours.units == standing.carried
    and entry.counted == entry.hours
}

// Any hours that were carried in come first. Then each course, from the oldest, has an entry for
// each use of its hours.
pub fn entries(standing: Standing) -> List<Entry> {
  // Each hour is listed once, and nothing else is.
  claim every id: Text { listed_for(result, id) == earned_by(standing.credits, id) }
  claim if standing.carried > 0 { result.size > 0 and is_carried_entry(result[0], standing) }
  claim every at, entry in result {
    (at == 0 and standing.carried > 0)
      or any credit in standing.credits { is_true_of(entry, credit.course) }
  }

  // What's counted adds up to the card's figure, and is within each cap.
  claim result.sum(entry => entry.counted.units) == standing.counted
  claim every use in standing.caps { counted_as(result, use.format) == use.used }
  claim every format, cap in standing.cycle.caps { counted_as(result, format) <= cap.units }

  // Each course that counts ahead has a note of how much, and the notes add up to the card's.
  claim notes_what_is_ahead(result, standing, standing.credits.size)

  // Each subject has the hours that the card says it has earned.
  claim if checks.has_valid_terms(standing.cycle) {
    every row in standing.subjects {
      counted_under(result, row.subject) == row.required - row.missing
    }
  }

  prove if checks.has_valid_terms(standing.cycle) {
    every row in standing.subjects {
      standing.credits.sum(it => hours_for(standing.cycle, it, :minimum(row.subject)))
        == row.required - row.missing
    }
  } by {
    shares.subjects_are_minimums(standing.cycle, standing.credits)
  }

  carried_entries(standing) + course_entries(standing)
}

fn carried_entries(standing: Standing) -> List<Entry> {
  ended = standing.carried_from() else return []
  hours = Figure.units(standing.carried)
  [
    Entry {
      id: "carried",
      course_id: none,
      since: ended.starts_on,
      date: ended.due_on,
      title: names.carried_label,
      sponsor: "",
      format: "",
      use: names.elective_label,
      hours,
      counted: hours,
    },
  ]
}

fn course_entries(standing: Standing) -> List<Entry> {
  claim adds_up(result, standing.cycle, standing.credits)
  claim notes_what_is_ahead(result, standing, standing.credits.size)
  claim every entry in result {
    any credit in standing.credits { is_true_of(entry, credit.course) }
  }

  var all = List<Entry>()
  for at, credit in standing.credits {
    invariant adds_up(all, standing.cycle, standing.credits[..at])
    invariant notes_what_is_ahead(all, standing, at)
    invariant every entry in all {
      any it in standing.credits { is_true_of(entry, it.course) }
    }

    all.append(entries_of(standing.cycle, credit, standing.ahead(at)))
  }

  all.sorted_by(entry => entry.date)
}

spec fn adds_up(entries: [Entry], cycle: Cycle, credits: [Credit]) -> Bool {
  entries.sum(entry => entry.counted.units) == credits.sum(rulebook.counted)
    and (every id: Text { listed_for(entries, id) == earned_by(credits, id) })
    and (every subject: Text {
      if is_subject(subject) {
        counted_under(entries, subject)
          == credits.sum(it => hours_for(cycle, it, :minimum(subject)))
      }
    })
    and every format: Format {
      counted_as(entries, format) == rulebook.counted_as(credits, format)
    }
}

fn entries_of(cycle: Cycle, credit: Credit, ahead: Hundredths) -> List<Entry> {
  proved require rulebook.counts_once(cycle, credit), 0 <= ahead <= credit.course.hours.units
  claim every entry in result { is_true_of(entry, credit.course) }
  claim adds_up(result, cycle, [credit])
  claim every at, entry in result {
    entry.ahead == if at == 0 { ahead } else { 0 }
  }

  claim ahead == 0 or result.size > 0
  claim every format: Format {
    noted_as(result, format) == if credit.course.format == format { ahead } else { 0 }
  }

  course = credit.course
  var all = List<Entry>()
  parts = shares.shares(cycle, credit)
  for at, share in parts {
    invariant all.sum(entry => entry.ahead) == if at == 0 { 0 } else { ahead }
    invariant all.sum(entry => entry.hours.units) == parts[..at].sum(it => it.hours)
    invariant all.sum(entry => entry.counted.units)
      == parts[..at].sum(it => it.hours)
        - parts[..at].sum(it => if it.use == :over_cap { it.hours } else { 0 })
    invariant every subject: Text {
      if is_subject(subject) {
        counted_under(all, subject)
          == parts[..at].sum(it => if it.use == :minimum(subject) { it.hours } else { 0 })
      }
    }

    all.push(Entry {
      id: "{course.id} {at}",
      course_id: course.id,
      date: course.taken_on,
      title: course.title,
      sponsor: course.sponsor,
      format: course.format.label,
      use: share.use.label(),
      hours: Figure.units(share.hours),
      counted: Figure.units(if share.use is :over_cap { 0 } else { share.hours }),
      ahead: if at == 0 { ahead } else { 0 },
    })
  }

  prove parts.sum(it => if it.use == :over_cap { it.hours } else { 0 })
    == hours_for(cycle, credit, :over_cap)
  proof all_of_one_course(all, course)
  all
}

pub fn to_csv(standing: Standing) -> Text {
  var sheet = csv.Writer.for_people(',')
  sheet.write_row([
    "Finished", "Course", "Sponsor", "Format", "Counts as", "Hours", "Counted", "Note",
  ])
  for it in entries(standing) {
    sheet.write_row([
      if it.since is some(since) { "{since} to {it.date}" } else { "{it.date}" },
      it.title,
      it.sponsor,
      it.format,
      it.use,
      "{it.hours}",
      "{it.counted}",
      it.note() else "",
    ])
  }

  // Excel needs this mark to read the file as UTF-8.
  "\u{feff}{sheet.take_text()}"
}

proof fn all_of_one_course(all: [Entry], course: Course) {
  require every entry in all {
    entry.course_id == course.id and entry.format == course.format.label
  }

  claim every id: Text {
    listed_for(all, id) == if course.id == id { all.sum(entry => entry.hours.units) } else { 0 }
  }

  claim every format: Format {
    counted_as(all, format)
      == if course.format == format { all.sum(entry => entry.counted.units) } else { 0 }
  }

  claim every format: Format {
    noted_as(all, format) == if course.format == format { all.sum(entry => entry.ahead) } else { 0 }
  }
}
