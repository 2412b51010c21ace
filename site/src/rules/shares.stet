// Where a course's hours went within one license, in terms that can be shown.
import ./hours { Hundredths, in_hours }
import ./license { License }
import ./standing { Standing }
import ./tally { Credit }

pub type Use = minimum(subject: Text) | elective | over_cap

pub fn Use.label(self) -> Text {
  match self {
    :minimum(subject) => subject
    :elective => "Any subject"
    :over_cap => "Over a cap"
  }
}

pub data Share { use: Use, hours: Hundredths }

// The shares add up to the course's hours, and none is empty.
pub fn shares(license: License, credit: Credit) -> List<Share> {
  var all = List<Share>()
  for at, minimum in license.minimums {
    all.push(Share { use: :minimum(minimum.subject), hours: credit.placed[at] })
  }

  all.push(Share { use: :elective, hours: credit.elective })
  all.push(Share { use: :over_cap, hours: credit.course.hours.units - credit.counted() })
  all.filter(share => share.hours > 0)
}

// Such as "2 h Ethics, 1.5 h over a cap".
pub fn describe(license: License, credit: Credit) -> Text {
  parts = shares(license, credit).map(share => {
    label = share.use.label()
    "{in_hours(share.hours)} {if share.use is :minimum(_) { label } else { label.lower_ascii() }}"
  })

  parts.join(", ")
}

pub fn credit_for(standing: Standing, course_id: Str) -> Credit? {
  standing.credits.first_where(credit => credit.course.id == course_id)
}

pub data Shift { title: Text, subject: Text, hours: Hundredths }

// The hours of other courses that move under a minimum when one course is saved.
pub fn shifts(before: Standing, after: Standing, saved_id: Str) -> List<Shift> {
  placed_before = Map.of(before.credits, credit => (credit.course.id, credit.placed))
  var found = List<Shift>()
  for credit in after.credits {
    if credit.course.id == saved_id { continue }
    earlier = placed_before.get(credit.course.id) else continue
    for at, minimum in after.license.minimums {
      gained = credit.placed[at] - earlier[at]
      if gained > 0 {
        found.push(Shift { title: credit.course.title, subject: minimum.subject, hours: gained })
      }
    }
  }

  found
}
