// A log to explore. Its requirements are made up, and its dates follow today's.
import time { Date, YearMonth }
import ./course { Course, Day, Format }
import ./hours { Hours }
import ./license { License, Minimum }
import ./logbook { Logbook }

pub fn logbook(clock_date: Date) -> Logbook {
  // The dates reach two years back and one ahead, and have to be Days even if the clock is wrong.
  year = clock_date.year.clamp(1982, 2098)
  today = if year == clock_date.year { clock_date } else { Date { year, month: 1, day: 1 } }

  var book = Logbook()
  for license in licenses(today) {
    book.save_license(license) catch _ { panic("the example's licenses are valid") }
  }

  for taken in Taken.all {
    book.save_course(taken.course(today)) catch _ { panic("the example's courses are valid") }
  }

  book.set_example(true)
  book
}

fn month_from(today: Date, months: Int) -> YearMonth {
  today.year_month().plus_months(months) else panic("today is far from the calendar's ends")
}

fn minimums(pairs: [(Str, Hours)]) -> List<Minimum> {
  pairs.map(((subject, hours)) => Minimum { subject, hours })
}

fn licenses(today: Date) -> List<License> {
  [
    License {
      id: "cpa",
      name: "State CPA",
      starts_on: month_from(today, -18).first_day(),
      due_on: month_from(today, 5).last_day(),
      required: 80,
      minimums: minimums([("Accounting", 12), ("Auditing", 16), ("Ethics", 4)]),
      caps: Map.of([Format.self_study], format => (format, Hours(16))),
    },
    License {
      id: "cfe",
      name: "Fraud Examiner",
      starts_on: month_from(today, -3).first_day(),
      due_on: month_from(today, 8).last_day(),
      required: 20,
      minimums: minimums([("Ethics", 2), ("Fraud", 10)]),
      caps: Map.of([Format.self_study], format => (format, Hours(10))),
    },
    License {
      id: "ea",
      name: "Enrolled Agent",
      starts_on: month_from(today, -24).first_day(),
      due_on: month_from(today, 11).last_day(),
      required: 72,
      minimums: minimums([("Ethics", 6), ("Taxes", 66)]),
    },
  ]
}

table Taken | title: Str                 | days_ago: Int | hours: Hours | format: Format | subjects: Str {
  update    | "Federal Tax Update"       | 420           | 16           | :live          | "Taxes"
  leases    | "Leases in Practice"       | 335           | 6            | :webinar       | "Accounting"
  basis     | "Partnership Basis"        | 226           | 12           | :self_study    | "Taxes"
  revenue   | "Auditing Revenue"         | 190           | 8            | :live          | "Accounting Auditing"
  sheets    | "Spreadsheet Controls"     | 150           | 4.5          | :teaching      | "Technology"
  flags     | "Red Flags in the Ledger"  | 64            | 8            | :live          | "Auditing Fraud"
  crypto    | "Taxing Digital Assets"    | 45            | 7            | :self_study    | "Taxes Technology"
  whistle   | "When to Blow the Whistle" | 33            | 2            | :webinar       | "Ethics Fraud"
}

fn Taken.course(self, today: Date) -> Course {
  subjects = @subjects.split(' ').map(subject => Text(subject))
  is_for_agents = subjects.has("Taxes") or subjects.has("Ethics")
  Course {
    id: @name,
    title: @title,
    sponsor: if @format == :self_study { "Lamplight CPE" } else { "State Society" },
    taken_on: today.plus_days(-@days_ago) else panic("today is far from the calendar's ends"),
    hours: @hours,
    format: @format,
    subjects,
    refused_by: if is_for_agents { [] } else { ["ea"] },
  }
}
