// A license's hours line by line, as a board would ask for them in an audit.
import csv
import fields
import time { Date }
import ./hours { Figure }
import ./shares
import ./standing { Standing }

pub data Entry {
  id: Text,
  date: Date,
  title: Text,
  sponsor: Text,
  format: Text,
  use: Text,
  hours: Figure,
  counted: Figure,
}

pub Entry is fields.Fields

// A course has an entry for each use of its hours. The oldest comes first.
pub fn entries(standing: Standing) -> List<Entry> {
  var all = List<Entry>()
  for credit in standing.credits.sorted_by(it => it.course.taken_on) {
    course = credit.course
    for at, share in shares.shares(standing.license, credit) {
      all.push(Entry {
        id: "{course.id} {at}",
        date: course.taken_on,
        title: course.title,
        sponsor: course.sponsor,
        format: course.format.label,
        use: share.use.label(),
        hours: Figure.units(share.hours),
        counted: Figure.units(if share.use is :over_cap { 0 } else { share.hours }),
      })
    }
  }

  all
}

pub fn to_csv(standing: Standing) -> Text {
  var sheet = csv.Writer.for_people(',')
  sheet.write_row(["Finished", "Course", "Sponsor", "Format", "Counts as", "Hours", "Counted"])
  for it in entries(standing) {
    sheet.write_row([
      "{it.date}",
      it.title,
      it.sponsor,
      it.format,
      it.use,
      "{it.hours}",
      "{it.counted}",
    ])
  }

  // Excel needs this mark to read the file as UTF-8.
  "\u{feff}{sheet.take_text()}"
}
