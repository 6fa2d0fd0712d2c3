// Draws the chart of swings over time. Pointing at it shows that moment on the stage.
import page
import ../drawing { hue, line_through, translate }
import ../rules/chart { Sheet, lane_height, lane_y, net_y }
import ../rules/pattern
import ../rules/rig { last_station }
import ../rules/spans { Span }
import ../rules/wave { cord_count, ticks_per_second }
import ../show

// The labels go in a margin round the lanes.
const left_margin = 58.0
const top_margin = 20.0
const full_width = left_margin + chart.width + chart.right_margin
const full_height = top_margin + net_y + 22.0

// review.css gives the whole chart room in such a window, however low it is.
const wide_window = "(min-width: 68rem)"

// A browser has begun to scroll before a finger has gone this many pixels.
const least_drag = 20.0

fn fits() -> Bool {
  (some(whole), some(visible)) =
    (page.rect(".chart"), page.rect("#chart-scroller")) else return false
  whole.width < visible.width + 1.0
}

pub view Chart() {
  var is_dragging = false

  // Where a finger came down, until it's known whether that's a tap, a drag or a swipe to scroll.
  var touch: PointerEvent? = none
  var window_width = Window.size().0
  live sheet = chart.sheet_at(show.attempt.span(), show.performer.tick)

  fn look_under(event: PointerEvent) {
    show.look_at(@sheet.tick_at(event.x * full_width / event.width - left_margin))
  }

  fn press(event: PointerEvent) {
    if event.touch or event.pen {
      @touch = event
    } else {
      @is_dragging = event.button == 0
      look_under(event)
    }
  }

  fn move_to(event: PointerEvent) {
    if @touch is some(start) and start.id == event.id {
      (across, down) = (event.client_x - start.client_x, event.client_y - start.client_y)
      if across.abs() > max(least_drag, down.abs()) and fits() { @is_dragging = true }
    }

    if @is_dragging { look_under(event) }
  }

  // A swipe that scrolls is canceled, and never gets here.
  fn lift(event: PointerEvent) {
    if @touch?.id == event.id and not @is_dragging {
      // The chart stays still under a tap, as it does under a drag.
      @is_dragging = true
      look_under(event)
      await next_draw()
    }

    release()
  }

  fn release() { (@touch, @is_dragging) = (none, false) }

  // The height is left out, since a phone changes that whenever its address bar slides away.
  task follow_window {
    loop {
      await Window.wait_for(["resize"])
      @window_width = Window.size().0
    }
  }

  // On a narrow screen the chart scrolls sideways, and this keeps the cursor in view.
  task follow_cursor {
    restart on show.performer.tick, @window_width

    if @is_dragging or Window.matches_media(wide_window) { return }
    await next_draw()
    (some(whole), some(visible)) = (page.rect(".chart"), page.rect("#chart-scroller")) else return
    left = (whole.width - visible.width) * @sheet.x(show.performer.tick) / chart.width
    Window.scroll("chart-scroller", left.to_int_clamped(), 0)
  }

  <Legend sheet={@sheet}/>
  <div id="chart-scroller" class="scroller">
    <div class="sheet">
      <svg
        class="chart"
        viewBox="{-left_margin} {-top_margin} {full_width} {full_height}"
        role="img"
        aria-label="Each cord’s swings over time, with your route and the openings that you missed"
        on.pointerdown={press(event)}
        on.pointermove={move_to(event)}
        on.pointerup={await lift(event)}
        on.pointercancel={release()}
      >
        <Axes sheet={@sheet}/>
        <Swings sheet={@sheet}/>
        for opening in show.attempt.missed_openings() key opening.from {
          <MissedOpening sheet={@sheet} opening={opening}/>
        }
        <Route sheet={@sheet}/>
        <path class="cursor" d="M{@sheet.x(show.performer.tick).round_to(1)} -3V{net_y + 3.0}"/>
      </svg>
      <LaneNames/>
    </div>
  </div>
}

view Legend(sheet: Sheet) {
  <div class="legend">
    <h3>
      "Swings over time"
      if sheet.count > 1 { ", part {sheet.number} of {sheet.count}" }
    </h3>
    <span>
      <svg viewBox="0 0 24 12" aria-hidden="true"><path class="ride" d="M1 6H23"/></svg>"Your route"
    </span>
    if not show.attempt.coach_spans.is_empty() {
      <span>
        <svg viewBox="0 0 24 12" aria-hidden="true"><path class="coached" d="M2 6H23"/></svg>
        "The coach’s part"
      </span>
    }
    <span>
      <svg viewBox="0 0 24 12" aria-hidden="true"><circle class="prize" cx="16" cy="6" r="6"/></svg>
      "Ribbon"
    </span>
    <span>
      <svg viewBox="0 0 24 12" aria-hidden="true">
        <rect class="missed" x="1" y="1" width="22" height="10" rx="3"/>
      </svg>
      "Missed opening"
    </span>
    <span>
      <svg viewBox="0 0 24 12" aria-hidden="true"><path class="fall" d="M1 6H23"/></svg>"Fall"
    </span>
  </div>
}

view Axes(sheet: Sheet) {
  for name in sheet.pattern_names() key name.tick {
    <path class="rule" d="M{sheet.x(name.tick)} -3V{net_y}"/>
    <text class="formation" x={name.x} y="-11">{pattern.name_at(name.tick)}</text>
  }
  for second in sheet.axis_seconds(show.course.start) {
    <text
      class="second"
      x={sheet.x(show.course.start + second * ticks_per_second)}
      y={net_y + 12.0}
    >
      "{second} s"
    </text>
  }
  for i, y in [lane_y(0), lane_y(last_station), net_y] key i {
    <path class="rule" d="M0 {y}H{chart.width}"/>
  }
}

// These lie over the chart's left margin, and stay there while it scrolls beneath them.
view LaneNames() {
  <svg
    class="lane-names"
    viewBox="{-left_margin} {-top_margin} {left_margin} {full_height}"
    style.width="{100.0 * left_margin / full_width}%"
    aria-hidden="true"
  >
    <rect x={-left_margin} y="-4" width={left_margin - 6.0} height={net_y + 10.0}/>
    <LaneName y={lane_y(0)} label="Platform"/>
    for cord in 1..=cord_count {
      <g style.color="oklch(0.8 0.14 {hue(cord)})"><LaneName y={lane_y(cord)} label="{cord}"/></g>
    }
    <LaneName y={lane_y(last_station)} label="Platform"/>
    <LaneName y={net_y} label="Net"/>
  </svg>
}

view LaneName(y: F64, label: Str) {
  <text class="lane-name" x="-10" y={y}>{label}</text>
}

view Swings(sheet: Sheet) {
  for cord in 1..=cord_count {
    <g style.color="oklch(0.8 0.14 {hue(cord)})">
      <path class="swings" d={line_through(sheet.swings(cord, sheet.span))}/>
    </g>
  }
}

view MissedOpening(sheet: Sheet, opening: Span) {
  part = sheet.clip(opening) else return

  <rect
    class="missed"
    x={sheet.x(part.from)}
    y={lane_y(show.attempt.replay(part.from).hold.station()) - 0.7 * lane_height}
    width={sheet.x(part.until) - sheet.x(part.from)}
    height={1.4 * lane_height}
    rx="3"
  />
}

view Route(sheet: Sheet) {
  for i, stroke in sheet.route(show.attempt) key i {
    <path class={stroke.kind.name} d={line_through(stroke.points)}/>
  }
  for (number, at) in sheet.ribbon_marks(show.attempt) key number {
    <g class="ribbon-mark" transform={translate(at)}>
      <circle class="prize" r="7.5"/>
      <text>"{number}"</text>
    </g>
  }
}
