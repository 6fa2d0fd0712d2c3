# Reviews

## 2027-01-08, after second chances (84aaec5)

### Bugs, worst first

**1. A pause just after a landing, or during a climb, leaves out bars for as long as it lasts.**
- Input: The Staircase, holding → throughout. Let go at 3.8 s and at 5.9 s. She lands on cord 4 at 7.2 s. Press P at 7.3 s, and wait.
- Right answer: the Left lane has green bars from about 8.6 s to 9.4 s, and from 10.8 s to 11.7 s, as it does in a pause at 7.7 s. README.md says that the bars show the openings and steps "in the next five seconds", and a pause is when a player studies them.
- It did: no green bar at all, just three blue ones that stop at 8.7 s, under "Green bars show when to let go". Five seconds later it was the same. So she's shown only a leap back, when one that takes the ribbon is 1.3 s away.
- Also in a climb: The Staircase, holding →. Let go at 2.0 s, hold ↓ from 3.5 s, and press P at 3.7 s. The only bar is a sliver of 0.1 s. Going on for half a second without climbing shows green bars through most of the next five seconds, in two lanes.
- And in Scattered Rows: let go at 1.0 s, steering right. A pause at 2.0 s or 2.3 s has the blue bars at 3.3 s and 5.3 s, but one at 2.1 s or 2.2 s has only the first.

**2. On a short upright phone, a pause hides her when she's at the right of the tent.**
- Input: a window of 390 by 664, about what a phone's browser leaves. In There and Back, press T, and then G until she's on the right platform. Wait a second, and let go steering right.
- Right answer: she can be seen, since a second chance has just moved her, and the next press starts the clock.
- It did: she and the platform are almost black, under the shade behind "Second chance" and the overhead view's dots. An ordinary pause on cord 14 of The Staircase does the same. At 390 by 800 she can be seen.

### For the owner to decide

- **Should a crossing with second chances save a best time?** README.md says that a ribbon taken in a fall is kept, and falls can be repeated to wind the clock back to her landing. So she can wait as long as she likes for a ribbon, and then undo the wait. In The Staircase, let go at 5.1 s steering right, and stop steering at 5.5 s. Then fall left five times, and she has ribbon 1 at 0.0 s. That costs only the star for no falls. A best can't be cleared, and the act shows its best time beside its most stars, even if they're from different crossings.

### What else was tried, and held

- 200 random crossings of the acts and encores, through the rules, with the coach and 846 second chances. The moment and grip that she went back to, the falls and the replay all matched a separate record. Every ribbon was on the chart, and no missed opening had her off her hold.
- 2,000 random steps on the page, with 25 second chances. No ribbon was lost, no key moved her or the clock, and the clock went back just when she fell with the switch on.
- A crossing of ten minutes with a second chance at its end, and its chart in seven parts.
- A double click on "End here", which "Start again" then replaces. The chart stays.
- Two tabs that each save a best, storage that's full (the page says so), and a saved best that's cut short (the text is set aside).
- Pictures of a second chance at 1280 by 800, 390 by 800 and 844 by 390, and of the chart.
- slow/coach_everywhere.stet, whose longest is still 35.1 s.
