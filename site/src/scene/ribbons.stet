import ../drawing { translate }
import ../rules/acrobat { Acrobat }
import ../rules/course { Course }
import ../rules/wave

// More ribbons than this would crowd the air.
const most_shown = 4

pub view Ribbons(acrobat: Acrobat, course: Course) {
  live collected = acrobat.ribbons

  for i in @collected..min(@collected + most_shown, course.ribbons.size) {
    <g
      id="ribbon-{i + 1}"
      class="ribbon"
      class.next={i == @collected}
      class.locked={acrobat.finds_locked(course.ribbons[i])}
      transform={translate(course.ribbons[i].spot)}
    >
      <circle class="halo" r="27"/>
      <g transform="rotate({(9.0 * (2.5 * wave.seconds(acrobat.tick) + F64(i)).sin()).round_to(1)})">
        <Bow/>
      </g>
      // The number goes under a ribbon that's too near the top of the picture.
      <text y={if course.ribbons[i].spot.y < 60.0 { 48 } else { -34 }}>
        "{i + 1}"
      </text>
    </g>
  }
  if course.ribbons.get(@collected - 1) is some(taken) {
    <g key={@collected} transform={translate(taken.spot)}><circle class="burst" r="27"/></g>
  }
}

// A ribbon tied in a bow, some 40 units across, with its knot near the origin.
pub view Bow() {
  <path
    class="tails"
    d="M0 -4C-4 4 -9 8 -14 14l6 0l2 6C-3 12 -1 6 0 1C1 6 3 12 6 20l2 -6l6 0C9 8 4 4 0 -4Z"
  />
  <path class="loops" d="M0 -4C-8 -17 -19 -17 -19 -7S-8 3 0 -4C8 -17 19 -17 19 -7S8 3 0 -4Z"/>
  <circle class="knot" cy="-4" r="4"/>
}
