// The scenery, none of which moves.
import random
import ../drawing { curve_through, line_through, translate }
import ../rules/point { Point }
import ../rules/rig { Side }
import ../rules/wave { cord_count }

pub view Tent() {
  <Crowd/>
  <Net/>
  <Truss/>
  for side in Side.all { <Tower side={side}/> }
}

fn mast_top(side: Side) -> Point {
  Point { x: rig.deck(side).x + if side == :left { -44.0 } else { 44.0 }, y: 22.0 }
}

view Tower(side: Side) {
  (top, deck) = (mast_top(side), rig.deck(side))

  <path class="mast" d="M{top.x} {top.y}V1400M{top.x} {deck.y + 62.0}L{deck.x} {deck.y + 6.0}"/>
  <path class="mast-bands" d="M{top.x} {top.y}V1400"/>
  <circle class="brass" cx={top.x} cy={top.y} r="8"/>
  <g id="deck-{side.name}" transform={translate(deck - Point { x: rig.platform_half_width })}>
    <path class="valance" d="M0 6{"a11 13 0 0 0 22 0".repeat(4)}"/>
    <rect class="brass" width={2.0 * rig.platform_half_width} height="7" rx="2"/>
  </g>
}

view Truss() {
  pivots = List.filled_by(cord_count, i => rig.pivot(i + 1))
  tops =
    List.filled_by(cord_count - 1, i => pivots[i].toward(pivots[i + 1], 0.5) - Point { y: 22.0 })
  zigzag =
    List.filled_by(2 * cord_count - 1, i => if i % 2 == 0 { pivots[i / 2] } else { tops[i / 2] })

  <path class="strut" d={line_through([mast_top(:left)] + zigzag + [mast_top(:right)])}/>
  <path class="beam" d="{curve_through(pivots)}{curve_through(tops)}"/>
  for i, top in tops key i {
    <circle class="bulb-glow" cx={top.x} cy={top.y} r="9"/>
    <circle class="bulb" cx={top.x} cy={top.y} r="3.5"/>
  }
}

view Net() {
  (left, right) = (mast_top(:left).x, mast_top(:right).x)

  <pattern id="mesh" width="14" height="10" patternUnits="userSpaceOnUse">
    <path class="mesh" d="M0 0L14 10M14 0L0 10"/>
  </pattern>
  <path
    class="net"
    fill="url(#mesh)"
    d="M{left} {rig.net_y}H{right}v8Q{rig.width / 2.0} {rig.net_y + 44.0} {left} {rig.net_y + 8.0}Z"
  />
}

view Crowd() {
  <path class="back-row" d={row_of_heads(1, rig.height - 22.0)}/>
  <path class="front-row" d={row_of_heads(2, rig.height - 2.0)}/>
}

// The row runs well past the picture's edges, to fill a window of any shape.
fn row_of_heads(seed: Int, shoulders: F64) -> Text {
  var rng = random.new(seed), path = "M-1500 {shoulders + 10.0}H3000V1600H-1500Z"
  for seat in -1500..3000 by 38 {
    (x, y) = (seat + rng.below(10), shoulders - F64(rng.below(9)))
    path.add("M{x - 17} {y + 20.0}v-8a17 13 0 0 1 34 0v8ZM{x} {y + 1.0}a9 10 0 1 1 1 0Z")
  }

  path
}
