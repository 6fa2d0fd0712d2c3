// Helpers for writing SVG.
import ./rules/point { Point }
import ./rules/wave { Cord }

pub fn coordinates(at: Point) -> Text { "{at.x.round_to(1)} {at.y.round_to(1)}" }

pub fn translate(to: Point) -> Text { "translate({coordinates(to)})" }

// A path of straight lines.
pub fn line_through(points: [Point]) -> Text {
  if points.is_empty() { "" } else { "M" + points.map(coordinates).join("L") }
}

// A smooth path, by Catmull and Rom's method.
pub fn curve_through(points: [Point]) -> Text {
  first = points.first() else return ""
  var path = "M{coordinates(first)}"
  for i in 1..points.size {
    (before, after) = (points[max(i - 2, 0)], points[min(i + 1, points.size - 1)])
    leaving = points[i - 1] + (points[i] - before) / 6.0
    arriving = points[i] - (after - points[i - 1]) / 6.0
    path.add("C{coordinates(leaving)} {coordinates(arriving)} {coordinates(points[i])}")
  }

  path
}

// The cords run through the rainbow, as hues for `oklch`.
pub fn hue(cord: Cord) -> Int { 20 + (cord - 1) * 21 }
