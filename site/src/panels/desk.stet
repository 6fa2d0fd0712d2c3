// What a player has under the stage while crossing: the controls, and the coming bars.
import icons { Icon }
import ../input { Control }
import ../rules/flight { Steer }
import ../rules/forecast { Forecast, horizon_ticks }
import ../rules/spans { Span }
import ../show
import ../words

pub view Desk() {
  live is_paused = show.mode == :paused

  // Any pause draws every bar, even one that the coach hasn't found yet.
  live drawn = if @is_paused { show.filled_forecast } else { show.forecast }

  <section class="desk" class.with-coach={show.coach is not none} aria-label="Controls">
    <div class="arrows">
      <PadButton control={:up} aria-label="Climb up"><Icon name={icons.arrow_up}/></PadButton>
      <PadButton control={:left} aria-label="Steer left"><Icon name={icons.arrow_left}/></PadButton>
      <PadButton control={:down} aria-label="Climb down"><Icon name={icons.arrow_down}/></PadButton>
      <PadButton control={:right} aria-label="Steer right">
        <Icon name={icons.arrow_right}/>
      </PadButton>
    </div>
    <div class="forecast">
      <p class="advice">{words.line_of_advice(show.attempt, @drawn, show.steer, @is_paused)}</p>
      <div class="lanes" role="img" aria-label="The openings and steps in the next five seconds">
        for steer in Steer.all { <Lane forecast={@drawn} steer={steer}/> }
      </div>
    </div>
    <PadButton control={:let_go}>"Let go"</PadButton>
  </section>
}

fn is_lit(control: Control) -> Bool {
  coach = show.coach else return input.held.has(control)
  control.is_among(coach.pressing)
}

// A button that works for as long as it's held, like its key. The page hears Enter's release,
// since the focus may have moved by then.
view PadButton(control: Control, children: view(), ...button) {
  <button
    class="plain pad pad-{control.name}"
    class.held={is_lit(control)}
    on.pointerdown={if event.button == 0 { show.press(:pointer(event.id), control) }}
    // With this handler, the button hears the release even if the pointer has slid off it.
    on.pointermove={}
    on.pointerup={input.release(:pointer(event.id))}
    on.pointercancel={input.release(:pointer(event.id))}
    on.keydown.enter={if not event.repeat { show.press(:key(event.code), control) }}
    on.contextmenu.prevent={}
    ...
  >
    children()
  </button>
}

table lane_label(steer: Steer) -> Str {
  :left     => "Left"
  :straight => "No steering"
  :right    => "Right"
}

fn percent_ahead(ticks: Int) -> F64 { (100.0 * F64(ticks) / F64(horizon_ticks)).round_to(2) }

view Lane(forecast: Forecast, steer: Steer) {
  <span class="lane-label" class.chosen={steer == show.steer}>{lane_label(steer)}</span>
  <svg class="lane lane-{steer.name}" class.chosen={steer == show.steer}>
    // The green bars come last, so that they cover the blue.
    for span in forecast.bars(:blue, steer) key span.from {
      <Bar span={span} class="blue" y="27.5%" height="45%"/>
    }
    for span in forecast.bars(:green, steer) key span.from {
      <Bar span={span} class="green" height="100%"/>
    }
  </svg>
}

view Bar(span: Span, ...rect) {
  <rect
    x="{percent_ahead(span.from - show.performer.tick)}%"
    width="{percent_ahead(span.ticks())}%"
    rx="4"
    ...
  />
}
