// Draws the diagram that rules/diagram lays out.
import ../rules/diagram { Diagram, Ribbon, Sink, Source }
import ../rules/hours { in_hours }
import ../rules/shares { Use }
import ../rules/standing { Standing }
import ./wording { cycle_dates }

const width = 800
const left_edge = 232
const right_edge = 610
const middle = (left_edge + right_edge) / 2
const bar_width = 10

table tone(use: Use) -> Literal {
  :minimum(_) => "minimum"
  :elective   => "elective"
  :over_cap   => "over-cap"
}

pub view ReportDiagram(standing: Standing) {
  live diagram = Diagram(standing)

  <svg viewBox="0 0 {width} {@diagram.height}" role="img" aria-label="A diagram of the table above">
    for at, source in @diagram.sources key at { <SourceBar source={source}/> }
    for at, sink in @diagram.sinks key at { <UseBar sink={sink}/> }
  </svg>
}

view SourceBar(source: Source) {
  (x, y) = (left_edge - bar_width * 2, source.top + source.height / 2.0)
  (label, note) = if source.carried_from is some(cycle) {
    ("{source.title}, {in_hours(source.hours)}", cycle_dates(cycle))
  } else {
    (shortened(source.title, 30), in_hours(source.hours))
  }

  <g class="source">
    <title>{source.title}</title>
    for at, ribbon in source.ribbons key at { <Band ribbon={ribbon}/> }
    <rect x={left_edge - bar_width} y={source.top} width={bar_width} height={source.height}/>
    <text x={x} y={y - 2.0}>{label}</text>
    <text x={x} y={y + 12.0} class="amount">{note}</text>
  </g>
}

view Band(ribbon: Ribbon) {
  (from, to, down) = (ribbon.left, ribbon.right, ribbon.thickness)

  <path
    class={tone(ribbon.share.use)}
    d="M{left_edge} {from} C{middle} {from} {middle} {to} {right_edge} {to} v{down} C{middle} {to + down} {middle} {from + down} {left_edge} {from + down} Z"
  />
}

view UseBar(sink: Sink) {
  (x, y) = (right_edge + bar_width * 2, sink.top + sink.height / 2.0)

  <g class="sink">
    <rect class="lacking" x={right_edge} y={sink.top} width={bar_width} height={sink.height}/>
    <rect
      class={tone(sink.use)}
      x={right_edge}
      y={sink.top}
      width={bar_width}
      height={sink.filled}
    />
    <text x={x} y={y - 2.0}>{shortened(sink.use.label(), 22)}</text>
    <text x={x} y={y + 12.0} class="amount">
      {in_hours(sink.hours)}
      if sink.missing > 0 { ", " <tspan>"{in_hours(sink.missing)} left"</tspan> }
    </text>
  </g>
}

// Text in a drawing doesn't wrap.
fn shortened(text: Str, most: Int) -> Text {
  if text.char_count() <= most { text } else { "{text.first_bytes(most - 1).trim()}…" }
}
