// Where a course's hours went within one cycle, in terms that can be shown.
import ./checks
import ./hours { Hundredths, in_hours }
import ./license { Cycle }
import ./names
import ./rulebook
import ./standing { Standing }
import ./tally { Credit }

pub type Use = minimum(subject: Text) | elective | over_cap

pub fn Use.label(self) -> Text {
  match self {
    :minimum(subject) => subject
    :elective => names.elective_label
    :over_cap => names.over_cap_label
  }
}

pub data Share { use: Use, hours: Hundredths }

// The hours that a credit has under one use.
pub spec fn hours_for(cycle: Cycle, credit: Credit, use: Use) -> Int {
  match use {
    :minimum(subject) => range_list(0, cycle.minimums.size)
      .sum(at => if cycle.minimums[at].subject == subject {
        credit.placed.get(at) else 0
      } else {
        0
      })
    :elective => credit.elective
    :over_cap => credit.course.hours.units - rulebook.counted(credit)
  }
}

// The shares add up to the course's hours, and none is empty.
pub fn shares(cycle: Cycle, credit: Credit) -> List<Share> {
  claim every share in result { share.hours > 0 }
  claim if rulebook.counts_once(cycle, credit) {
    result.sum(share => share.hours) == credit.course.hours.units and every use: Use {
      result.sum(share => if share.use == use { share.hours } else { 0 })
        == hours_for(cycle, credit, use)
    }
  }

  claim if rulebook.counts_once(cycle, credit) {
    every share in result {
      if share.use is :minimum(subject) { credit.course.subjects.has(subject) }
    }
  }

  var all = List<Share>()
  for at, minimum in cycle.minimums {
    all.push(Share { use: :minimum(minimum.subject), hours: credit.placed[at] })
  }

  all.push(Share { use: :elective, hours: credit.elective })
  all.push(Share { use: :over_cap, hours: credit.course.hours.units - credit.counted() })
  all.filter(share => share.hours > 0)
}

// Such as "2 h Ethics, 1.5 h over a cap".
pub fn describe(cycle: Cycle, credit: Credit) -> Text {
  parts = shares(cycle, credit).map(share => {
    label = share.use.label()
    "{in_hours(share.hours)} {if share.use is :minimum(_) { label } else { label.lower_ascii() }}"
  })

  parts.join(", ")
}

pub fn credit_for(standing: Standing, course_id: Str) -> Credit? {
  standing.credits.first_where(credit => credit.course.id == course_id)
}

// Where no subject has two minimums, a subject's hours are those of its one minimum.
pub proof fn subjects_are_minimums(cycle: Cycle, credits: [Credit]) {
  require checks.has_valid_terms(cycle)
  claim every at, minimum in cycle.minimums {
    credits.sum(it => hours_for(cycle, it, :minimum(minimum.subject)))
      == rulebook.placed_in(credits, at)
  } by {
    prove every it in credits {
      hours_for(cycle, it, :minimum(minimum.subject)) == (it.placed.get(at) else 0)
    } by {
      is_only_minimum(cycle, it, at)
    }
  }
}

proof fn is_only_minimum(cycle: Cycle, credit: Credit, at: Int) {
  require checks.has_valid_terms(cycle), 0 <= at < cycle.minimums.size
  claim hours_for(cycle, credit, :minimum(cycle.minimums[at].subject))
    == (credit.placed.get(at) else 0)

  prove every other, minimum in cycle.minimums {
    (minimum.subject == cycle.minimums[at].subject) == (other == at)
  }
}
