import widgets/dialog
import widgets/shortcuts
import ../commands { Command }

pub view Help() {
  <dialog.Dialog class="help" aria-label="How to play" on.close={commands.close_help()}>
    <h2 tabindex="-1" autofocus>"How to cross"</h2>
    <p>
      "Fly through the ribbons in order, and land on the platform beyond the last. Climb with "
      <kbd>"↑"</kbd>
      " and " <kbd>"↓"</kbd> ", let go with " <kbd>"Space"</kbd> ", and steer with "
      <kbd>"←"</kbd> " and " <kbd>"→"</kbd> ". W, A, S and D work too."
    </p>
    <ul>
      <li>
        <b>"Only the thick ropes can be held."</b>
        " You catch the first that you meet on the way down. The top of a rope gives you height, and its foot gives you speed."
      </li>
      <li>
        <b>"The dotted arc is where you’d go."</b>
        " It’s green if that takes the ribbon and lands safely, blue if it only lands nearer your mark, and red if it ends in the net. A leap backward is only green if you’ve overshot."
      </li>
      <li>
        <b>"Green bars are openings on their way."</b>
        " Let go as one crosses the line, steering as its lane says."
      </li>
      <li>
        <b>"Thin blue bars are steps toward your mark."</b>
        " That’s the platform that you have to reach, or else where the rehearsal took off for this ribbon, which on a cord has a gold diamond. Take a blue bar if there’s no green one. With neither, climb down to the bottom, or to the diamond if it’s on your cord."
      </li>
      <li>
        <b>"Stuck? Press " <kbd>"G"</kbd> " or Show me."</b>
        " From any hold, a coach takes her to the next ribbon, or the platform that you have to reach, and lights the buttons that it presses. Press it again, or any control, to take her back sooner. Once the coach has climbed or let go, the crossing earns no stars and saves no best."
      </li>
      <li>
        <b>"There and Back turns on the right platform."</b>
        " Land there with the first seven ribbons. Until you have, ribbon 8 is only an outline, and you pass through it."
      </li>
      <li><b>"The net throws you back."</b>" You keep every ribbon."</li>
      <li>
        <b>"To try a fallen leap again, switch on Second chances with " <kbd>"T"</kbd> "."</b>
        " A fall then takes the clock and the pendulums back to a second before you let go, and pauses there. The fall still counts, and you still keep every ribbon. The chart leaves out the time that was undone."
      </li>
    </ul>
    <p>
      "Cord 1 swings 30 times a minute, cord 2 swings 29 times, and so on down to 16. They drift apart, fall into rows, and line up again on the minute."
    </p>
    <shortcuts.Sheet commands={commands.with_keys(Command.all)}/>
    <button class="primary" on.click={commands.close_help()}>"Got it"</button>
  </dialog.Dialog>
}
