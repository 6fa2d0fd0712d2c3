// The chart of a crossing. Time runs to the right, and each station has a lane, from the left
// platform at the top to the right one at the bottom. A cord's line rises as it swings to the
// right.
import ./acrobat
import ./crossing { Crossing, Jump }
import ./pattern
import ./point { Point }
import ./rig { Station, last_station }
import ./spans { Span }
import ./wave { Cord, cycle_ticks, ticks_per_second }

pub const width = 1000.0
pub const right_margin = 26.0
pub const lane_height = 15.0
pub const net_y = lane_height * F64(last_station + 2)

// The longest of the patterns' names fits in this with a gap to spare, even in a wide typeface.
pub const name_width = 80.0

// A line has a point for one tick in this many.
const sample_ticks = 12

// A sheet holds a cycle and a half at most, so a longer crossing is split evenly over several.
const longest_sheet = cycle_ticks * 3 / 2

pub data Sheet { span: Span, number: Int, count: Int }

pub fn sheet_at(whole: Span, tick: Int) -> Sheet {
  ticks = max(whole.ticks(), ticks_per_second)
  count = ticks.ceil_div(longest_sheet)
  length = ticks.ceil_div(count)
  index = min((tick - whole.from) / length, count - 1)
  from = whole.from + index * length
  Sheet { span: Span { from, until: from + length }, number: index + 1, count }
}

pub fn Sheet.x(self, tick: Int) -> F64 { width * F64(tick - @span.from) / F64(@span.ticks()) }

pub fn Sheet.tick_at(self, x: F64) -> Int {
  // The tick at the right edge belongs to the next sheet, if there is one.
  last = @span.ticks() - if @number < @count { 1 } else { 0 }
  @span.from + (x / width * F64(@span.ticks())).round().to_int_clamped(0, last)
}

pub fn lane_y(station: Station) -> F64 { lane_height * (F64(station) + 0.5) }

pub fn Sheet.point(self, station: Station, tick: Int) -> Point {
  sway = Cord.of(station).map(cord => wave.sway(cord, tick)) else 0.0
  Point { x: @x(tick), y: lane_y(station) - 0.5 * lane_height * sway }
}

// The part of a span that's on this sheet.
pub fn Sheet.clip(self, span: Span) -> Span? { @span.overlap(span) }

fn Sheet.samples(self, span: Span) -> List<Int> {
  part = @clip(span) else return []
  steps = part.ticks().ceil_div(sample_ticks)
  List.filled_by(steps + 1, i => min(part.from + i * sample_ticks, part.until))
}

pub fn Sheet.swings(self, station: Station, span: Span) -> List<Point> {
  @samples(span).map(tick => @point(station, tick))
}

// A jump eases from one lane to another, and a fall drops to the net.
fn Sheet.jump_point(self, jump: Jump, tick: Int) -> Point {
  start = @point(jump.from.station(), jump.span.from).y
  end = match jump.ending {
    :caught(hold) => @point(hold.station(), jump.span.until).y
    :net => net_y
  }

  share = F64(tick - jump.span.from) / F64(jump.span.ticks())
  Point { x: @x(tick), y: start + (end - start) * share * share * (3.0 - 2.0 * share) }
}

pub type StrokeKind = ride | leap | fall | coached
pub data Stroke { kind: StrokeKind, points: List<Point> }

// Her way across, in order of time. A stroke ends wherever she changed hands.
pub fn Sheet.route(self, crossing: Crossing) -> List<Stroke> {
  var strokes = List<Stroke>(), from = crossing.span().from
  for coached in crossing.coach_spans {
    strokes.append(@route_during(Span { from, until: coached.from }, crossing))
    strokes.append(@route_during(coached, crossing).map(it => Stroke { ..it, kind: :coached }))
    from = coached.until
  }

  strokes + @route_during(Span { from, until: crossing.span().until }, crossing)
}

fn Sheet.route_during(self, stint: Span, crossing: Crossing) -> List<Stroke> {
  var strokes = List<Stroke>(), arrived = crossing.span().from
  for jump in crossing.jumps {
    strokes.push(@ride(jump.from.station(), Span { from: arrived, until: jump.span.from }, stint))
    strokes.push(@stroke_of(jump, stint))
    arrived = jump.span.until + if jump.ending == :net { acrobat.bounce_ticks } else { 0 }
  }

  last_ride = Span { from: arrived, until: crossing.span().until }
  strokes.push(@ride(crossing.acrobat.hold.station(), last_ride, stint))
  strokes.filter(stroke => not stroke.points.is_empty())
}

fn Sheet.samples_during(self, stint: Span, span: Span) -> List<Int> {
  @samples(span.overlap(stint) else return [])
}

fn Sheet.ride(self, station: Station, span: Span, stint: Span) -> Stroke {
  Stroke { kind: :ride, points: @samples_during(stint, span).map(tick => @point(station, tick)) }
}

fn Sheet.stroke_of(self, jump: Jump, stint: Span) -> Stroke {
  outward = @samples_during(stint, jump.span).map(tick => @jump_point(jump, tick))
  if jump.ending != :net { return Stroke { kind: :leap, points: outward } }

  bounce = Span { from: jump.span.until, until: jump.span.until + acrobat.bounce_ticks }
  (bottom, home) = (@jump_point(jump, bounce.from), @point(jump.from.station(), bounce.until))
  back = @samples_during(stint, bounce).map(tick => {
    bottom.toward(home, F64(tick - bounce.from) / F64(bounce.ticks()))
  })

  Stroke { kind: :fall, points: outward + back }
}

// Where each ribbon on this sheet was collected, with its number.
pub fn Sheet.ribbon_marks(self, crossing: Crossing) -> List<(Int, Point)> {
  var marks = List<(Int, Point)>()
  for i, tick in crossing.ribbon_ticks {
    // The tick between two sheets goes on the earlier.
    if tick > @span.until or (tick <= @span.from and @number > 1) { continue }

    // A ribbon that she kept through a second chance has no leap, and goes on her hold's line.
    at = match crossing.jumps.first_where(jump => jump.span.from < tick <= jump.span.until) {
      some(jump) => @jump_point(jump, tick)
      none => @point(crossing.replay(tick).hold.station(), tick)
    }

    marks.push((i + 1, at))
  }

  marks
}

// The seconds since `start` to write along the axis.
pub fn Sheet.axis_seconds(self, start: Int) -> List<Int> {
  step = if @span.ticks() <= 12 * ticks_per_second { 1 } else { 5 }
  first = (@span.from - start).ceil_div(step * ticks_per_second)
  last = (@span.until - start) / (step * ticks_per_second)
  List.filled_by(last - first + 1, i => (first + i) * step)
}

// The ticks at which a pattern is at its sharpest.
pub fn Sheet.formation_ticks(self) -> List<Int> {
  var ticks = List<Int>()
  for second in @span.from.ceil_div(ticks_per_second)..=@span.until / ticks_per_second {
    tick = second * ticks_per_second
    if pattern.formation_at(tick)?.clarity(tick) == 1.0 { ticks.push(tick) }
  }

  ticks
}

// `x` is the middle of the name.
pub data PatternName { tick: Int, x: F64 }

// Two names that would crowd each other move apart by the same amount, as far as the margin allows.
pub fn Sheet.pattern_names(self) -> List<PatternName> {
  var names = @formation_ticks().map(tick => PatternName { tick, x: @x(tick) })
  var rightmost = width + right_margin - name_width / 2.0
  for i in reverse 0..names.size {
    overlap = if i == 0 { 0.0 } else { max(0.0, names[i - 1].x + name_width - names[i].x) }
    names[i].x = min(names[i].x + overlap / 2.0, rightmost)
    rightmost = names[i].x - name_width
  }

  names
}
