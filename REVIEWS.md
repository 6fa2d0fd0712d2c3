# Reviews

## 2027-01-08, after second chances (84aaec5)

### Bugs, worst first

**1. A pause just after a landing, or during a climb, leaves out bars for as long as it lasts.**
- Input: The Staircase, holding → throughout. Let go at 3.8 s and at 5.9 s. She lands on cord 4 at 7.2 s. Press P at 7.3 s, and wait.
- Right answer: the Left lane has green bars from about 8.6 s to 9.4 s, and from 10.8 s to 11.7 s, as it does in a pause at 7.7 s. README.md says that the bars show the openings and steps "in the next five seconds", and a pause is when a player studies them.
- It did: no green bar at all, just three blue ones that stop at 8.7 s, under "Green bars show when to let go". Five seconds later it was the same. So she's shown only a leap back, when one that takes the ribbon is 1.3 s away.
- Also in a climb: The Staircase, holding →. Let go at 2.0 s, hold ↓ from 3.5 s, and press P at 3.7 s. The only bar is a sliver of 0.1 s. Going on for half a second without climbing shows green bars through most of the next five seconds, in two lanes.
- And in Scattered Rows: let go at 1.0 s, steering right. A pause at 2.0 s or 2.3 s has the blue bars at 3.3 s and 5.3 s, but one at 2.1 s or 2.2 s has only the first.

**2. On a short upright phone, a pause hides her when she's at the right of the tent.**
- Input: a window of 390 by 664, about what a phone's browser leaves. In There and Back, press T, and then G until she's on the right platform. Wait a second, and let go steering right.
- Right answer: she can be seen, since a second chance has just moved her, and the next press starts the clock.
- It did: she and the platform are almost black, under the shade behind "Second chance" and the overhead view's dots. An ordinary pause on cord 14 of The Staircase does the same. At 390 by 800 she can be seen.

### For the owner to decide

- **Should a crossing with second chances save a best time?** README.md says that a ribbon taken in a fall is kept, and falls can be repeated to wind the clock back to her landing. So she can wait as long as she likes for a ribbon, and then undo the wait. In The Staircase, let go at 5.1 s steering right, and stop steering at 5.5 s. Then fall left five times, and she has ribbon 1 at 0.0 s. That costs only the star for no falls. A best can't be cleared, and the act shows its best time beside its most stars, even if they're from different crossings.

### What else was tried, and held

- 200 random crossings of the acts and encores, through the rules, with the coach and 846 second chances. The moment and grip that she went back to, the falls and the replay all matched a separate record. Every ribbon was on the chart, and no missed opening had her off her hold.
- 2,000 random steps on the page, with 25 second chances. No ribbon was lost, no key moved her or the clock, and the clock went back just when she fell with the switch on.
- A crossing of ten minutes with a second chance at its end, and its chart in seven parts.
- A double click on "End here", which "Start again" then replaces. The chart stays.
- Two tabs that each save a best, storage that's full (the page says so), and a saved best that's cut short (the text is set aside).
- Pictures of a second chance at 1280 by 800, 390 by 800 and 844 by 390, and of the chart.
- slow/coach_everywhere.stet, whose longest is still 35.1 s.

## 2027-01-08, again: touch screens, the rehearsal, the replay and sound (90b8fae)

This looked where the review above didn't, mostly at the built site in Chromium with its touch screen emulated. The code hasn't changed, so that review's two bugs and its question still stand. No new bug was found in the rules.

### Bugs, worst first

**1. While a thumb holds a control, the top bar's buttons do nothing.**
- Input: a touch screen of 390 by 800, and The Staircase. Keep one thumb on → throughout. With the other, tap Let go at 2.0 s, and Pause at 2.4 s.
- Right answer: she's paused in the air at 2.4 s, as she is if P is pressed instead. README.md says that each key "has a button too, for a touch screen", and that "a control stays held through a pause". A thumb is on an arrow for most of a crossing.
- It did: Let go worked, but Pause was ignored. At 3.4 s the clock was still running, and she was on cord 1. Slow motion, Second chances, Show me and Start again were ignored too. Each worked once the first thumb was lifted.

**2. On an upright phone, the title hides the later part of the rehearsal.**
- Input: open the page at 390 by 664, and watch The Staircase.
- Right answer: she can be seen all the way across. README.md says to "watch the program rehearse it", and this is the first screen.
- It did: at 23 s she's almost black under the title's shade, and the weights near her are behind the words. At 35 s there are only bare wires and a little confetti, and neither she nor the right platform can be made out. At 390 by 800 the last cords and her finish are hidden too. This is like bug 2 above, but it needs no pause, and a taller phone doesn't escape it.

**3. On a phone, scrolling up to watch a replay stops it, and loses the moment.**
- Input: a touch screen of 844 by 390. Finish The Great Leap, scroll down to Replay, and tap it. The stage is now wholly off the screen. At 1.9 s, scroll back toward it with a downward swipe that starts on the chart, which fills most of the screen.
- Right answer: the page scrolls, and the replay goes on.
- It did: the page scrolled, but the replay stopped, and jumped to 10.6 s, where the finger came down. At 390 by 664, where she's also off the screen as the replay starts, it jumped to 5.5 s.

**4. At some sizes, buttons are off the screen during a crossing.**
- Input: a touch screen of 768 by 1024, as a tablet's is, or of 740 by 360. Perform There and Back.
- Right answer: every button fits, as it does in those windows with a mouse.
- It did: the page is 809 pixels wide, and scrolls sideways. At 768, only 3 pixels of "How to play" show. At 740 it's gone, with half of "Sound". It also overflows at 720, 744, 780, 800, 860 and 873. The ticket's 390 by 800 and 844 by 390 do fit.
- Also, on a small sideways phone of 568 by 320, with or without touch, Let go and the steering buttons are wholly below the screen when it says "Press any control to go". She has to scroll to find them.

### For the owner to decide

- **Should an opening count as missed if it never had a green bar?** README.md says that the chart judges from where she really was, and that happens when she climbs as she's told to. In Scattered Rows, holding →, let go at 3.5 s. At 5.3 s the advice is "Climb up to the gold diamond", so hold ↑, and press C at 5.9 s. There's no green bar at any tick of the climb, but the chart has a missed opening from 5.6 s to 5.8 s. That was so for 7 of the 93 missed openings in the 256 crossings below.
- **Should the shortcuts work in any layout,** as W, A, S and D do? With a Russian one, the P key doesn't pause.

### What else was tried, and held

- 256 crossings through the rules, of the four acts and all 60 encores, by a player who follows the advice up to 0.3 s late. All finished, within 46 s. Each of the 1,523 leaps that was made for a ribbon on "Now!" took it.
- Sound, through a minute's rehearsal in real time, and then 41 presses of M. The page kept time, the notes ended, and none began once it was off.
- Forty presses of Encore, which took 0.13 s at most.
- A crossing of ten minutes with 150 falls. Its chart opened in 0.2 s, and its replay took 8 ms a frame.
- A thumb that comes down on an arrow as she finishes, and lifts where "Next act" has appeared. The summary stays.
- A double click on "Next act" at three window sizes, Caps Lock, and pictures of the help on small phones.

Not tried: a real phone or tablet, another browser, a screen reader, and listening.
