// What's shown after a crossing.
import icons { Icon }
import ../rules/honors { Star }
import ../show
import ../words
import ./chart_view { Chart }

pub view Review() {
  <section class="review" aria-label="Your crossing">
    <Summary/>
    <div class="chart-box">
      <Chart/>
      <Scrubber/>
    </div>
  </section>
}

view Summary() {
  live is_finished = show.attempt.is_finished()

  <div class="summary">
    // The focus comes here and not to a button, in case Space is still being pressed.
    <h2 tabindex="-1" autofocus>
      if @is_finished { "Bravo!" } else { "The story so far" }
    </h2>
    <dl>
      <dt>"Ribbons"</dt>
      <dd>"{show.attempt.acrobat.ribbons} of {show.course.ribbons.size}"</dd>
      <dt>"Your time"</dt>
      <dd>{words.duration(show.attempt.span().ticks())}</dd>
      <dt>"Falls"</dt>
      <dd>"{show.attempt.acrobat.falls}"</dd>
      <dt>"Openings missed"</dt>
      <dd>"{show.attempt.missed_openings().size}"</dd>
    </dl>
    <ul>
      for star in Star.all { <Honor star={star}/> }
    </ul>
    if show.attempt.is_coached {
      <p class="coached">"This crossing was coached, so it earns no stars and saves no best."</p>
    }
    <div class="buttons">
      if @is_finished {
        <button class="primary" on.click={show.choose(show.act.next())}>"Next act"</button>
      }
      <button class.primary={not @is_finished} on.click={show.start()}>"Try again"</button>
      if not @is_finished { <button on.click={show.rehearse()}>"All acts"</button> }
    </div>
  </div>
}

view Honor(star: Star) {
  live is_earned = star.is_earned_by(show.attempt)

  <li class.earned={@is_earned}>
    <b role="img" aria-label={if @is_earned { "Earned" } else { "Not earned" }}>
      if @is_earned { "★ " } else { "☆ " }
    </b>
    match star {
      :crossed => "Finish the crossing"
      :no_falls => "Never touch the net"
      :beat_rehearsal => "Beat the rehearsal’s {words.duration(show.course.rehearsal_ticks())}"
    }
  </li>
}

view Scrubber() {
  live missed = show.attempt.missed_openings()

  // After the last one, this goes round to the first.
  fn show_next_miss() {
    next = @missed.first_where(opening => opening.middle() > show.performer.tick) else @missed[0]
    show.look_at(next.middle())
  }

  // On a phone, the stage may have been scrolled away to reach this button.
  fn toggle_replay() {
    show.toggle_replay()
    if show.is_replaying { Window.scroll_into_view("stage") }
  }

  <div class="scrubber">
    <button class="small" aria-pressed={show.is_replaying} on.click={toggle_replay()}>
      <Icon name={if show.is_replaying { icons.pause } else { icons.play }}/>
      "Replay"
    </button>
    <Slider/>
    <button class="small" disabled={@missed.is_empty()} on.click={show_next_miss()}>
      "Next missed opening"
    </button>
  </div>
}

// A browser moves a slider as soon as a finger comes down on it, even to scroll. So that first move
// waits until the finger lifts, or slides along it.
type Finger = away | down | chose(tick: Int)

view Slider() {
  var finger = Finger.away
  live span = show.attempt.span()

  fn choose(tick: Int) {
    if @finger == :down {
      @finger = :chose(tick)
    } else {
      @finger = :away
      show.look_at(tick)
    }
  }

  <input
    type="range"
    aria-label="Moment of the crossing"
    aria-valuetext="{words.duration(show.performer.tick - @span.from)}, {words.whereabouts(show.performer)}"
    min="0"
    max={@span.ticks()}
    value={show.performer.tick - @span.from}
    on.input={choose(@span.from + value)}
    on.pointerdown={if event.touch or event.pen { @finger = :down }}
    on.pointerup={if @finger is :chose(tick) { choose(tick) } else { @finger = :away }}
    on.pointercancel={@finger = :away}
  />
}
