// A game in which an acrobat leaps across a pendulum wave.
import ./scene/stage { Stage }

view Page() {
  <main class="theater dark">
    <header></header>
    <Stage/>
  </main>
}
