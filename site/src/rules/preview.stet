// What saving one course would do to the others' hours.
import ./hours { Hundredths }
import ./standing { Standing }

pub data Shift { title: Text, subject: Text, hours: Hundredths }

// The hours of other courses that move under a minimum when one course is saved.
pub fn shifts(before: Standing, after: Standing, saved_id: Str) -> List<Shift> {
  placed_before = Map.of(before.credits, credit => (credit.course.id, credit.placed))
  var found = List<Shift>()
  for credit in after.credits {
    if credit.course.id == saved_id { continue }
    earlier = placed_before.get(credit.course.id) else continue
    for at, minimum in after.cycle.minimums {
      gained = credit.placed[at] - earlier[at]
      if gained > 0 {
        found.push(Shift { title: credit.course.title, subject: minimum.subject, hours: gained })
      }
    }
  }

  found
}

pub data Loss { title: Text, hours: Hundredths }

// The hours of other courses that move over a cap when one course is saved, oldest first.
pub fn losses(before: Standing, after: Standing, saved_id: Str) -> List<Loss> {
  counted_before = Map.of(before.credits, credit => (credit.course.id, credit.counted()))
  var found = List<Loss>()
  for credit in after.credits.sorted_by(it => it.course.taken_on) {
    if credit.course.id == saved_id { continue }
    lost = (counted_before.get(credit.course.id) else continue) - credit.counted()
    if lost > 0 { found.push(Loss { title: credit.course.title, hours: lost }) }
  }

  found
}
