import ../drawing { translate }
import ../rules/point { Point }

// Each piece is turned by the golden angle from the last, which spreads them evenly.
pub view Confetti(from: Point) {
  <g class="confetti" transform={translate(from)}>
    for piece in 0..70 {
      <g transform="rotate({F64(piece) * 137.5}) scale({0.4 + F64(piece) / 70.0})">
        <rect width="14" height="7" rx="2" fill="oklch(0.82 0.15 {piece * 47 % 360})"/>
      </g>
    }
  </g>
}
