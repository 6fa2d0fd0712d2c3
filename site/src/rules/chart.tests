import ./acrobat { Controls }
import ./acts { Act }
import ./forecast { Forecast }
import ./helpers { performed }

const ten_seconds = Span { from: 1200, until: 2400 }

test "a sheet spreads its ticks over the chart's width" {
  sheet = sheet_at(ten_seconds, 2400)
  expect [sheet.x(1200), sheet.x(1500), sheet.x(2400)] == [0.0, 250.0, 1000.0]
  expect [sheet.tick_at(-5.0), sheet.tick_at(250.0), sheet.tick_at(2000.0)] == [1200, 1500, 2400]
  expect sheet.formation_ticks() == [1800, 2400]
}

test "a long crossing is split evenly, and an empty one still has a sheet" {
  long = Span { from: 120, until: 120 + 200 * 120 }
  expect sheet_at(long, 8119)
    == Sheet { span: Span { from: 120, until: 8120 }, number: 1, count: 3 }
  expect sheet_at(long, 8120).number == 2 and sheet_at(long, long.until).number == 3
  expect sheet_at(long, 8120).axis_seconds(120) == List.filled_by(13, i => 70 + 5 * i)
  expect sheet_at(Span { from: 5, until: 5 }, 5).axis_seconds(5) == [0, 1]
}

test "every moment can be pointed at, and pointing never turns the sheet" (
  from: u16,
  ticks: u16,
  offset: u16,
) {
  whole = Span { from, until: Int(from) + ticks }
  for tick in [whole.from, whole.from + offset % (Int(ticks) + 1), whole.until] {
    sheet = sheet_at(whole, tick)
    expect sheet.tick_at(sheet.x(tick)) == tick
    for x in [-50.0, 1050.0] { expect sheet_at(whole, sheet.tick_at(x)) == sheet }
  }
}

test "on a sheet of any length, each pattern's name has its own room, over its own moment" {
  set_time_limit(2m)
  for from in 0..7200 by 60 {
    for ticks in 120..=90 * 120 by 60 {
      sheet = sheet_at(Span { from, until: from + ticks }, from)
      names = sheet.pattern_names()
      expect names.map(name => name.tick) == sheet.formation_ticks()
      for name in names { expect name.x.is_near(sheet.x(name.tick), name_width / 2.0) }
      for i in 1..names.size { expect names[i - 1].x <= names[i].x - name_width }
    }
  }
}

test "a cord's line peaks once for each of its swings" {
  cycle = Span { from: 60, until: 7260 }
  (cord, swings) = each((1, 30), (8, 23), (15, 16))
  line = sheet_at(cycle, 60).swings(cord, cycle)
  var peaks = 0
  for i in 1..line.size - 1 {
    if line[i].y < line[i - 1].y and line[i].y <= line[i + 1].y { peaks += 1 }
  }

  expect peaks == swings
}

fn expect_unbroken(route: [Stroke]) {
  expect route[0].points[0] == Point { x: 0.0, y: lane_y(0) }
  for i in 1..route.size { expect route[i - 1].points.last() == route[i].points[0] }
}

test "the route runs unbroken from one platform to the other, with a ribbon on each leap" {
  crossing = performed(Act.great_leap.course())
  sheet = sheet_at(crossing.span(), crossing.span().from)
  route = sheet.route(crossing)
  expect_unbroken(route)
  expect route.size == 8 and route[7].points.last() == Point { x: 1000.0, y: lane_y(16) }
  expect sheet.ribbon_marks(crossing).map(mark => mark.0) == [1, 2, 3, 4]
  for (number, at) in sheet.ribbon_marks(crossing) {
    expect route[2 * number - 1].points.any(point => point.distance_to(at) < 8.0)
  }
}

test "a fall goes down to the net and back" {
  var crossing = Crossing(Frozen.of(Act.great_leap.course()))
  for tick in 0..600 {
    crossing.step(Controls { steer: :left, lets_go: tick == 60 })
  }

  route = sheet_at(crossing.span(), crossing.span().from).route(crossing)
  expect_unbroken(route)
  expect route.map(stroke => stroke.kind) == [:ride, :fall, :ride]
  expect route[1].points.map(point => point.y).max() == net_y
}

test "the coach's part runs from the hand-over to where she's taken back, even in the air" {
  var crossing = Crossing(Frozen.of(Act.staircase.course())), forecast = Forecast(crossing.acrobat)
  for tick in 0..1000 {
    if tick == 30 { crossing.hand_over() }
    if tick == 160 { crossing.take_back() }
    crossing.play(Controls { steer: :left }, edit forecast)
  }

  // Each tick is one unit wide.
  route = sheet_at(crossing.span(), crossing.span().from).route(crossing)
  expect_unbroken(route)
  expect route.map(stroke => stroke.kind) == [:ride, :coached, :coached, :fall, :ride]
  expect route[1].points[0].x == 30.0 and route[3].points[0].x == 160.0
}

test "a ribbon that she kept through a second chance is marked where she went back to" {
  (let_go, x) = each((0, 0.0), (180, 100.0))
  var crossing = Crossing(Frozen.of(Act.staircase.course()))
  for _ in 0..let_go { crossing.step(Controls {}) }
  for tick in 0..96 {
    crossing.step(Controls { steer: if tick < 60 { :right } else { :left }, lets_go: true })
  }

  while crossing.acrobat.posture is :flying(_) { crossing.step(Controls {}) }
  crossing.go_back()

  // A later hop mustn't be taken for the ribbon's leap.
  while crossing.span().ticks() < 600 {
    crossing.step(Controls { lets_go: crossing.span().ticks() == 240 })
  }

  sheet = sheet_at(crossing.span(), crossing.acrobat.tick)
  expect sheet.ribbon_marks(crossing) == [(1, Point { x, y: 7.5 })]
  expect sheet.route(crossing).map(stroke => stroke.kind) == [:ride, :leap, :ride]
}
