// Lays out a diagram of where a cycle's hours went. Courses are stacked on the left, their uses
// on the right, and a ribbon as thick as its hours joins each pair. Lengths are in the drawing's
// units.
import ./hours { Hundredths }
import ./license { Cycle }
import ./names
import ./shares { Share, Use }
import ./standing { Standing }

const height_of_all_bars = 300.0
const height_of_a_label = 30.0
const gap = 8.0

pub data Ribbon { share: Share, left: F64, right: F64, thickness: F64 }

// A course, or the hours that were carried over from a cycle.
pub data Source {
  title: Text,
  carried_from: Cycle? = none,
  hours: Hundredths,
  top: F64 = 0.0,
  height: F64 = 0.0,
  ribbons: List<Ribbon> = [],
}

// A sink's bar has the hours that reached it, and below them those that it still lacks.
pub data Sink {
  use: Use,
  hours: Hundredths,
  missing: Hundredths,
  top: F64 = 0.0,
  filled: F64 = 0.0,
  height: F64 = 0.0,
}

pub data Diagram { sources: List<Source>, sinks: List<Sink>, height: F64 }

pub fn Diagram.new(standing: Standing) -> Diagram {
  var sinks = sinks_of(standing)
  scale = height_of_all_bars / F64(max(sinks.sum(sink => sink.hours + sink.missing), 1))

  var right_end = 0.0
  for edit sink in sinks {
    sink.filled = F64(sink.hours) * scale
    sink.height = F64(sink.hours + sink.missing) * scale
    sink.top = stack(edit right_end, sink.height)
  }

  var left_end = 0.0
  sources = sources_of(standing, sinks, scale, edit left_end)

  // It ends with its last bar, since a gap below that could print as a blank sheet.
  Diagram { sources, sinks, height: max(left_end, right_end) - gap }
}

// Adds a bar to the end of a column, with room for its label, and returns the bar's top.
fn stack(edit end: F64, height: F64) -> F64 {
  slot = max(height, height_of_a_label)
  top = end + (slot - height) / 2.0
  end += slot + gap
  top
}

fn sinks_of(standing: Standing) -> List<Sink> {
  var sinks = standing.subjects.map(it => Sink {
    use: :minimum(it.subject),
    hours: it.earned(),
    missing: it.missing,
  })

  elective = standing.carried + standing.credits.sum(credit => credit.elective)
  sinks.push(Sink { use: :elective, hours: elective, missing: standing.electives().missing })
  sinks.push(Sink { use: :over_cap, hours: standing.caps.sum(cap => cap.over), missing: 0 })
  sinks.filter(sink => sink.hours + sink.missing > 0)
}

fn sources_of(standing: Standing, sinks: [Sink], scale: F64, edit end: F64) -> List<Source> {
  var free_at = Map.of(sinks, sink => (sink.use, sink.top))

  var sources = List<Source>()
  for (source, parts) in shares_by_source(standing, sinks) {
    height = F64(source.hours) * scale
    top = stack(edit end, height)
    var left = top, ribbons = List<Ribbon>()
    for share in parts {
      thickness = F64(share.hours) * scale
      right = free_at.get(share.use) else panic("a use that has hours has a sink")
      ribbons.push(Ribbon { share, left, right, thickness })
      free_at[share.use] = right + thickness
      left += thickness
    }

    sources.push(Source { ..source, top, height, ribbons })
  }

  sources
}

// Carried hours come ahead of the courses.
fn shares_by_source(standing: Standing, sinks: [Sink]) -> List<(Source, List<Share>)> {
  var all = List<(Source, List<Share>)>()
  if standing.carried_from() is some(ended) {
    source = Source { title: names.carried_label, carried_from: ended, hours: standing.carried }
    all.push((source, [Share { use: :elective, hours: standing.carried }]))
  }

  // Few ribbons cross if the courses are in the same order as their uses.
  credits = standing.credits.sorted_by(credit => {
    shares.shares(standing.cycle, credit)
      .filter_map(share => sinks.find_where(sink => sink.use == share.use))
  })

  for credit in credits {
    source = Source { title: credit.course.title, hours: credit.course.hours.units }
    all.push((source, shares.shares(standing.cycle, credit)))
  }

  all
}
