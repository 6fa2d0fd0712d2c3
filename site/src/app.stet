// A game in which an acrobat leaps across a pendulum wave.
import widgets/shortcuts
import widgets/tooltips
import ./commands
import ./input
import ./panels/bill { Bill }
import ./panels/desk { Desk }
import ./panels/help { Help }
import ./panels/overhead { Overhead }
import ./panels/placard { Placard }
import ./panels/top_bar { TopBar }
import ./review/review { Review }
import ./rules/acrobat
import ./rules/crossing
import ./rules/honors
import ./saved
import ./scene/stage { Stage }
import ./show
import ./taps

// Every change to a crossing keeps its ribbons, so it would take a new crossing to lose them. Apart
// from the one that the page loads with, only a command, the title or the summary can begin one.
claim never uses crossing.Crossing.new except [show.first_attempt, show.start]
claim never uses show.start except [commands.run, placard.Title, review.Summary]

// Going back to the rehearsals gives up a crossing too. `advance` is proved not to change the mode.
claim never uses show.rehearse except [commands.run, bill.Bill, review.Summary, show.advance]

// Only a second chance turns the clock back, and it's proved to do nothing with the switch off.
claim never uses crossing.Crossing.go_back except [show.offer_second_chance]
claim never uses acrobat.Acrobat.go_back_to except [crossing.Crossing.go_back]

// A best only changes by the result of a crossing, and a coached one is proved to have none.
claim never uses honors.Bests.add except [saved.keep_result]

// A command only runs when its key or its button is pressed.
claim never uses commands.run except [press_key, top_bar.CommandButton]

var listener = shortcuts.Listener()

// The controls come first, since on some layouts the key in the place of S is a shortcut's letter.
fn press_key(event: KeyEvent) {
  is_plain = not (event.ctrl or event.alt or event.meta)
  if show.is_crossing and is_plain and input.control_for(event.code) is some(control) {
    event.prevent_default()
    if not event.repeat { show.press(:key(event.code), control) }
  } else if @listener.press(event, commands.with_keys(commands.available)) is some(command) {
    if not event.repeat { commands.run(command) }
  }
}

fn release_key(event: KeyEvent) {
  input.release(:key(event.code))

  // Some browsers click the focused button when Space comes up. That's only wanted in the help.
  if event.code == "Space" and show.is_crossing and not commands.is_help_open {
    event.prevent_default()
  }
}

view Page() {
  <main
    class="theater dark"
    class.crossing={show.is_crossing}
    on.keydown={press_key(event)}
    on.keyup={release_key(event)}
    on.touchstart={taps.begin(event)}
    on.touchmove={taps.follow(event)}
    on.touchend={taps.end(event)}
    on.pointercancel={taps.cancel()}
  >
    <TopBar/>
    <Stage>
      <Overhead tick={show.performer.tick} is_large={show.mode == :playing}/>
      <Placard/>
    </Stage>
    match show.mode {
      :rehearsing => <Bill/>
      :paused | :playing => <Desk/>
      :reviewing => <Review/>
    }
    if commands.is_help_open { <Help/> }
    <tooltips.Tooltips/>
  </main>
}
