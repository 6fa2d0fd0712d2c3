// The words that stand in the picture's empty corner, or next to a picture that's too small for
// that.
import ../show

pub view Placard() {
  if show.mode == :rehearsing { <Title/> }
  if show.mode == :paused { <Waiting/> }
}

view Title() {
  <div class="placard">
    <h1><small>"Crossing the "</small>"Pendulum Wave"</h1>
    <p>
      "Climb a cord, let go, and steer through the air. Collect the ribbons in order, while the pattern melts beneath you."
    </p>
    <button class="primary" autofocus on.click={show.start()}>"Perform this act"</button>
  </div>
}

view Waiting() {
  <div class="placard waiting">
    <h2>
      if show.is_second_chance {
        "Second chance"
      } else if show.attempt.span().ticks() == 0 {
        "Ready?"
      } else {
        "Paused"
      }
    </h2>
    <ul>
      <li><span><kbd>"←"</kbd><kbd>"→"</kbd></span>"Hold to steer, before and during a leap"</li>
      <li><span><kbd>"Space"</kbd></span>"Let go"</li>
      <li><span><kbd>"↑"</kbd><kbd>"↓"</kbd></span>"Climb"</li>
    </ul>
    <p>
      if show.coach is none {
        "Press any control to go."
      } else {
        "Unpause for the coach to go on."
      }
    </p>
  </div>
}
