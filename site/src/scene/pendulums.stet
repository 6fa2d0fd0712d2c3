import ../drawing { curve_through, hue, line_through, translate }
import ../rules/pattern
import ../rules/rig
import ../rules/wave { Cord, cord_count }

pub view Pendulums(tick: Int) {
  <radialGradient id="shine" cx="0.35" cy="0.3" r="0.8">
    <stop offset="0" stop-color="white" stop-opacity="0.7"/>
    <stop offset="0.45" stop-color="white" stop-opacity="0"/>
    <stop offset="1" stop-color="black" stop-opacity="0.3"/>
  </radialGradient>
  <Strands tick={tick}/>
  for cord in 1..=cord_count { <Rope cord={cord} tick={tick}/> }
  for cord in 1..=cord_count { <Weight cord={cord} tick={tick}/> }
}

// A band of light joins the weights of each row, so that the pattern can be seen as it forms.
view Strands(tick: Int) {
  formation = pattern.formation_at(tick) else return

  for strand in 0..formation.strands {
    <path
      class="strand"
      stroke-opacity={0.2 * formation.clarity(tick)}
      d={curve_through(formation.cords_of(strand).map(cord => rig.weight(cord, tick)))}
    />
  }
}

view Rope(cord: Cord, tick: Int) {
  live top = rig.on_cord(cord, rig.rope_top, tick)
  live rope = line_through([@top, rig.weight(cord, tick)])

  <g id="cord-{cord}" style.color="oklch(0.8 0.14 {hue(cord)})">
    <path class="wire" d={line_through([rig.pivot(cord), @top])}/>
    <path class="rope" d={@rope}/>
    <path class="twist" d={@rope}/>
  </g>
}

view Weight(cord: Cord, tick: Int) {
  <g
    id="weight-{cord}"
    class="weight"
    style.color="oklch(0.8 0.14 {hue(cord)})"
    transform={translate(rig.weight(cord, tick))}
  >
    <circle class="halo" r="23"/>
    <circle class="ball" r="16"/>
    <circle fill="url(#shine)" r="16"/>
    <text y="5.5">"{cord}"</text>
  </g>
}
