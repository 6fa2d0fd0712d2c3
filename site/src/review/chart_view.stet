// Draws the chart of swings over time. Pointing at it shows that moment on the stage.
import ../drawing { hue, line_through, translate }
import ../rules/chart { Sheet, lane_height, lane_y, net_y }
import ../rules/pattern
import ../rules/rig { last_station }
import ../rules/spans { Span }
import ../rules/wave { cord_count, ticks_per_second }
import ../show
import ./gestures { Gesture, Pointable }
import ./scroller { Scroller }

// The labels go in a margin round the lanes.
const left_margin = 58.0
const top_margin = 20.0
const full_width = left_margin + chart.width + chart.right_margin
const full_height = top_margin + net_y + 22.0

pub view Chart() {
  var gesture = Gesture.idle
  live sheet = chart.sheet_at(show.attempt.span(), show.performer.tick)
  live cursor_x = @sheet.x(show.performer.tick)

  fn look_under(pointer: PointerEvent) {
    show.look_at(@sheet.tick_at(pointer.x * full_width / pointer.width - left_margin))
  }

  <Legend sheet={@sheet}/>
  <Scroller
    tick={show.performer.tick}
    share={@cursor_x / chart.width}
    stays_still={@gesture.is_choosing()}
  >
    <div class="sheet">
      <Pointable
        class="chart"
        viewBox="{-left_margin} {-top_margin} {full_width} {full_height}"
        role="img"
        aria-label="Each cord’s swings over time, with your route and the openings that you missed"
        gesture={edit @gesture}
        on.choose={look_under(value)}
      >
        <Axes sheet={@sheet}/>
        <Swings sheet={@sheet}/>
        for opening in show.attempt.missed_openings() key opening.from {
          <MissedOpening sheet={@sheet} opening={opening}/>
        }
        <Route sheet={@sheet}/>
        <path class="cursor" d="M{@cursor_x.round_to(1)} -3V{net_y + 3.0}"/>
      </Pointable>
      <LaneNames/>
    </div>
  </Scroller>
}

view Legend(sheet: Sheet) {
  <div class="legend">
    <h3>
      "Swings over time"
      if sheet.count > 1 { ", part {sheet.number} of {sheet.count}" }
    </h3>
    <span>
      <svg viewBox="0 0 24 12" aria-hidden="true"><path class="ride" d="M1 6H23"/></svg>"Your route"
    </span>
    if not show.attempt.coach_spans.is_empty() {
      <span>
        <svg viewBox="0 0 24 12" aria-hidden="true"><path class="coached" d="M2 6H23"/></svg>
        "The coach’s part"
      </span>
    }
    <span>
      <svg viewBox="0 0 24 12" aria-hidden="true"><circle class="prize" cx="16" cy="6" r="6"/></svg>
      "Ribbon"
    </span>
    <span>
      <svg viewBox="0 0 24 12" aria-hidden="true">
        <rect class="missed" x="1" y="1" width="22" height="10" rx="3"/>
      </svg>
      "Missed opening"
    </span>
    <span>
      <svg viewBox="0 0 24 12" aria-hidden="true"><path class="fall" d="M1 6H23"/></svg>"Fall"
    </span>
  </div>
}

view Axes(sheet: Sheet) {
  for name in sheet.pattern_names() key name.tick {
    <path class="rule" d="M{sheet.x(name.tick)} -3V{net_y}"/>
    <text class="formation" x={name.x} y="-11">{pattern.name_at(name.tick)}</text>
  }
  for second in sheet.axis_seconds(show.course.start) {
    <text
      class="second"
      x={sheet.x(show.course.start + second * ticks_per_second)}
      y={net_y + 12.0}
    >
      "{second} s"
    </text>
  }
  for i, y in [lane_y(0), lane_y(last_station), net_y] key i {
    <path class="rule" d="M0 {y}H{chart.width}"/>
  }
}

// These lie over the chart's left margin, and stay there while it scrolls beneath them.
view LaneNames() {
  <svg
    class="lane-names"
    viewBox="{-left_margin} {-top_margin} {left_margin} {full_height}"
    style.width="{100.0 * left_margin / full_width}%"
    aria-hidden="true"
  >
    <rect x={-left_margin} y="-4" width={left_margin - 6.0} height={net_y + 10.0}/>
    <LaneName y={lane_y(0)} label="Platform"/>
    for cord in 1..=cord_count {
      <g style.color="oklch(0.8 0.14 {hue(cord)})"><LaneName y={lane_y(cord)} label="{cord}"/></g>
    }
    <LaneName y={lane_y(last_station)} label="Platform"/>
    <LaneName y={net_y} label="Net"/>
  </svg>
}

view LaneName(y: F64, label: Str) {
  <text class="lane-name" x="-10" y={y}>{label}</text>
}

view Swings(sheet: Sheet) {
  for cord in 1..=cord_count {
    <g style.color="oklch(0.8 0.14 {hue(cord)})">
      <path class="swings" d={line_through(sheet.swings(cord, sheet.span))}/>
    </g>
  }
}

view MissedOpening(sheet: Sheet, opening: Span) {
  part = sheet.clip(opening) else return

  <rect
    class="missed"
    x={sheet.x(part.from)}
    y={lane_y(show.attempt.replay(part.from).hold.station()) - 0.7 * lane_height}
    width={sheet.x(part.until) - sheet.x(part.from)}
    height={1.4 * lane_height}
    rx="3"
  />
}

view Route(sheet: Sheet) {
  for i, stroke in sheet.route(show.attempt) key i {
    <path class={stroke.kind.name} d={line_through(stroke.points)}/>
  }
  for (number, at) in sheet.ribbon_marks(show.attempt) key number {
    <g class="ribbon-mark" transform={translate(at)}>
      <circle class="prize" r="7.5"/>
      <text>"{number}"</text>
    </g>
  }
}
