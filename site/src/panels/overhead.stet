// The row from above, with every swing drawn the same size. The pattern is plainest from there.
import ../drawing { curve_through, hue, translate }
import ../rules/pattern
import ../rules/point { Point }
import ../rules/wave { Cord, cord_count }

fn from_above(cord: Cord, tick: Int) -> Point {
  Point { x: 25.0 * F64(cord) - 12.5, y: 60.0 - 50.0 * wave.sway(cord, tick) }
}

pub view Overhead(tick: Int, is_large: Bool) {
  <figure class="overhead" class.large={is_large}>
    <svg viewBox="0 0 375 120" aria-hidden="true">
      if pattern.formation_at(tick) is some(formation) {
        for strand in 0..formation.strands {
          <path
            stroke-opacity={0.5 * formation.clarity(tick)}
            d={curve_through(formation.cords_of(strand).map(cord => from_above(cord, tick)))}
          />
        }
      }
      for cord in 1..=cord_count {
        <circle
          r="7"
          fill="oklch(0.8 0.14 {hue(cord)})"
          transform={translate(from_above(cord, tick))}
        />
      }
    </svg>
    <figcaption>
      <strong>{pattern.name_at(tick)}</strong>
      <span>"Next line-up in {pattern.seconds_until_line_up(tick)} s"</span>
    </figcaption>
  </figure>
}
