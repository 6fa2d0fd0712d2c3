# Crossing the Pendulum Wave

A game in a web page, made of HTML and SVG. Fifteen pendulums hang in a circus tent. The shortest swings 30 times a minute and the longest 16, so the row melts from a snake into scattered rows, and lines up again on the minute. You leap an acrobat across them, collecting ribbons in order. Afterward, a chart of the swings shows your route and the openings that you missed, and you can replay any moment of it.

It's written in Stet, whose pages are experimental. This one has only been tried in Chromium.

    stet run --watch    # serves it at http://127.0.0.1:8080, and needs Node 22.15 or later
    stet test
    stet prove
    stet release        # writes the site to site/dist
    stet build slow/coach_everywhere.stet && tmp/coach_everywhere   # some five minutes

## Playing

Choose one of five acts, watch the program rehearse it, and then perform it yourself.

| Key | |
|-|-|
| ↑ ↓, or W S | Climb |
| Space | Let go |
| ← →, or A D | Steer, for as long as it's held |
| G | Show me: hand her to the coach, or take her back |
| T | Second chances: after a fall, go back and try that leap again |
| P, R, C, B | Pause, start again, end and see the chart, go back to the acts |
| L, M, H | Slow motion, sound, help |

Each has a button too, for a touch screen. A tap acts once, whatever other fingers are holding, and a finger that slides off a button does nothing. While you're crossing, Space lets go, so outside the help, use Enter to press a button that has the focus. W, A, S and D go by their place on the keyboard. The shortcuts go by the letter, so with a layout that hasn't got those letters, use the buttons.

The dotted arc shows where you'd go if you let go now. Green bars under the stage show the openings in the next five seconds. A gold diamond marks where the rehearsal took off for the next ribbon, and thin blue bars show the leaps that would bring you nearer to it. If you're stuck, the coach takes her as far as the next ribbon, but that crossing earns no stars. With second chances switched on, a fall takes you back to just before that leap.

## Its rules

The code that keeps these rules is in site/src/rules, which has no vars or views. A *tick* is 1/120 of a second. A *hold* is a platform, or one grip on a rope.

Some gaps are shared by all the rules:
- What the page draws and says is only tested. So is what each key and button does, and which controls count as held.
- The proofs in show.stet and commands.stet rest on Stet's experimental model of a page. They cover single functions, and the clock that calls them is only tested. New code in show.stet could still leave a crossing, or put back an earlier one.
- A proof says nothing about a call that panics or never ends. That every flight ends is only tested, since the prover can't bound sines and cosines. A test tries the launch from every grip at every tick.

### From SPEC.md

**Each pendulum completes a whole number of swings per cycle, and all line up exactly when it ends.**
- Proved (wave.stet): each goes through its swings at an even rate, with one more to a cycle than its neighbor. All have exactly the same angle at the end of every cycle, neighbors are in step at no other time, and every cycle is the same as the first.
- Only tested: that the angles count out to 30 down to 16 swings.

**A ribbon is placed only on a leap that the program has already flown.**
- Proved (ribbon.stet, flight.stet): every ribbon hangs at a point of a whole flight, which follows the rules of motion at every tick and ends on a rope or a platform.
- Proved (promises.stet): a player who lets go from the same hold at the same tick, and steers the same way, follows that flight exactly and lands where it does. If it's her next ribbon and isn't locked by the turn (see below), she takes it.
- Proved (course.stet, acts.stet, promises.stet): a player's controls can finish any course that the program finds, in the rehearsal's time and without a fall. There are at least two seconds between leaps, to climb to the takeoff.
- Only tested: the rules of motion and catching themselves, and that the acts forgive a leap that's a tenth of a second early or late. Also that a course is found for each act and all 60 encores, since the page would panic otherwise, and that the rehearsal on stage finishes it.

**Falling never takes back a collected ribbon.**
- Proved (acrobat.stet, crossing.stet): no method of an acrobat or a crossing loses a ribbon, including any that's added later. That covers each tick of play, a second chance, and ending in the air. She gains a ribbon just when she touches the next one in the air, unless it's locked by the turn.
- Proved (promises.stet): unless she gets a second chance, the net returns her to the very hold that she left, with her ribbons, after a second and a half.
- Proved (show.stet, commands.stet): pausing, the help, slow motion, the second chances switch and the replay leave the crossing just as it was. Ending a crossing keeps its ribbons, and opens the review at its last moment.
- Checked by the compiler (app.stet): only the places listed there can call the functions that start again or go back to the acts.
- Only tested: how near counts as touching, and that switching the sound or saving a result keeps the ribbons.
- Starting again begins a new crossing, with no ribbons, and going back to the acts gives one up. A replay shows the ribbons that she had at the moment that it's showing.

### The turn

**Nobody has ribbon 8 of There and Back without having stood on the right platform with the first seven, and falling never takes back that landing.**
- Proved (promises.stet): if just one of a course's leaps leaves the right platform, she can't have its ribbon until she has stood there with all those before it. That proof leaves out second chances, but they're proved to add no ribbon.
- Proved (acrobat.stet, crossing.stet): the landing counts just when she stands there with those ribbons. No method of an acrobat or a crossing takes it back, not even a second chance.
- Only tested: that There and Back's eighth leap is its only one from that platform, and that a player who copies any act or encore has a green bar at every takeoff.

### The coach

**From any hold, at any moment of any act or encore, a coach that's left alone gets her the next ribbon, or the platform that she owes, within 60 seconds and without a fall.**
- Proved (forecast.stet, coach.stet): letting go on a green or blue bar, and steering as its lane says, never ends in the net. Given the bars for her hold, the coach only chooses a leap that lands safely, and keeps to its steering in the air.
- Only tested: that the coach is given those bars, that she obeys the coach and not the player's held keys, and when it hands her back.
- Only tested: the 60 seconds. slow/coach_everywhere.stet works out a model coach's time from every hold and tick, for every ribbon of the acts and all 60 encores, and for both platforms. The longest is 35.1 s. The real coach is tried from 2,520 of those starts, and is never slower than the model. The gate doesn't run that program, so run it after a change to the flights, the courses, the advice or the coach.

**A coached crossing never earns a star or changes a saved best.**
- Proved (honors.stet): a crossing that's marked as coached earns no star, and has no result to save.
- Proved (crossing.stet): a tick that's told that the coach has her sets that mark just when she climbs or lets go. No method clears it.
- Only tested: that the coach's ticks are told so, and that nothing is saved without a result.

**Handing her over or taking her back never moves her, changes the clock or loses a ribbon.**
- Proved (crossing.stet, show.stet, commands.stet): "Show me" and pressing a control change nothing in the crossing but who has her. When the coach hands her back, she moves only as she could in any tick, and the pause that follows changes nothing in the crossing.

### Second chances

**A second chance only ever puts her on a hold that she really had, at the moment that she had it.**
- Proved (crossing.stet): she's back on the rope or platform that she left, on the very grip that she had at the time that the clock now shows. Time that was undone earlier doesn't count.
- Proved (crossing.stet): a crossing's record gives her just as she was at any tick, with the undone time left out.
- Only tested: how far back she goes, and that the bars, the route, the missed openings and the coach's part go back with her. Also that the replay shows the record at the tick that was asked for.

**Every fall is counted exactly once.**
- Proved (acrobat.stet, crossing.stet, show.stet): a tick adds one fall just when she meets the net. A second chance can only come at that tick, and leaves her on a hold with the count as it is.

**With the switch off, every crossing plays as it would without second chances.**
- Proved (show.stet): with the switch off, the function that offers a second chance neither changes the crossing nor pauses it.
- Checked by the compiler (app.stet): no other function calls the method that sends a crossing back.
- Only tested: that the switch starts off and stays as set, and that pressing it neither starts nor ends a pause.

### Pauses and fingers

**A pause on a hold shows all of that hold's bars, however she came to it.**
- Proved (forecast.stet): while she's on a hold, a forecast that's been finished is for that hold, and reaches five seconds ahead.
- Only tested: that a pause draws that forecast, and the bars in it. The pauses of three random crossings are compared with a slow model.

**Pausing and going on never changes what she or the coach then does.**
- Proved (show.stet, commands.stet): beginning or ending a pause with P or its button leaves the crossing just as it was.
- Only tested: that it also leaves the controls, and the bars that the coach goes by. A crossing that's paused again and again is compared with a twin that never is.

**One tap on a button acts exactly once, and releases nothing that another finger holds, unless it opens the help or leaves the crossing.**
- Only tested, on Chromium's emulated touch screen. Nobody has tried a real phone.

### The rest

- **Bests.** Proved (honors.stet): adding a result keeps the better of its time and the act's best, and likewise the stars. Only tested: which stars a crossing earns, and that the browser's bests are added to that way and kept.
- **Openings.** Proved (openings.stet): the check on each leap refuses one that ends in the net, or goes backward for a ribbon that she hasn't overshot. It always accepts the rehearsal's leap for her next ribbon, unless that's locked. Only tested: the rest of finding the green and blue bars, against a slow model.
- **The chart.** Proved (openings.stet, crossing.stet): joining openings neither adds a tick nor loses one, and no missed opening has a tick that's recorded as the coach's. Only tested: keeping that record, and the rest of the chart. That it agrees with the green bars is tested on the left platform, and on each rope that The Staircase lands on.
- **Encores.** That an encore's ribbons differ from those that it replaces is checked on every call (acts.stet). It's tested that there's always such an encore.
- **The layout** is only tested, in some 160 sizes of window, and with only the fonts that Chromium had there.
- **Advice and sound** are only tested, and nobody has listened to the pendulums' notes.

## What the brief left open

- Only the thick rope at the end of a cord can be held. She catches the first that she meets on the way down, and falls more gently than the weights would.
- One leap can take more than one ribbon, if it meets them in order.
- There and Back requires a landing at the turn. Ribbon 8 can't be taken until she has stood on the right platform with the first seven, in a crossing, a rehearsal or a replay. Until then it's drawn as an empty outline, she passes through it, and she still faces right. A visit with fewer than seven doesn't count, and one that counts lasts for the rest of the crossing.
- With second chances off, the net throws her back to the hold that she left, which takes a second and a half.
- T or its button switches *second chances*, while she's crossing. The switch is off when the page loads, stays as set from one crossing to the next, and neither starts nor ends a pause.
  - If it's on when she meets the net, she doesn't bounce. The crossing goes back to one second before she let go, or to when she got to that rope or platform if that's later. Landing where she left, or being thrown back there, counts as getting there. It then pauses, and says "Second chance" until that pause ends.
  - The clock, the pendulums, her grip and the bars go back. The fall still counts, and the other stars and the best go by the clock. So a crossing with second chances still saves its best, even if falls wound the clock back.
  - **A ribbon that she took during the fall doesn't go back,** since falling never takes one back. She has it from the moment that she went back to, and the bars are for what she has to do next.
  - A coached crossing stays coached, even if all that the coach did is undone. The coach doesn't get her again.
  - The chart and the replay leave out the time that was undone, and judge missed openings without it. The fall and any such ribbon count from the moment that she went back to, and move back again if a later second chance undoes that moment too. The chart marks the ribbon there.
  - C in the air lets her come down and bounce, whatever the switch says.
- An *opening* belongs to one way of steering: left, right or not at all. It's a tenth of a second or more in which, at every tick, letting go and steering that way takes the next ribbon and lands safely. While she has seven and owes the landing at the turn, it has to land on the right platform instead, and once she has them all, on the last platform. Two briefer chances with different steering don't add up to one.
  - A leap backward is an opening only if she has overshot. *Forward* is the way that the rehearsal went for the next ribbon, and a leap is *backward* if it lands on a cord or platform behind the one that it left. She has *overshot* if she's on one beyond the one that the rehearsal left for that ribbon. Otherwise a backward leap gets no green bar, green arc or advice, and is never missed, though it still takes the ribbon. A leap to a platform that she owes is an opening whichever way it goes.
  - Each green bar is one opening, supposing that she stays on her present hold.
  - The chart judges from where she really was, so an opening that she climbed through is still missed, even if it never had a green bar. It draws and counts openings that overlap or touch as one, since she could only have taken one of them. That's *missed* unless she let go during it, however she then steered. A chance that she cuts short by letting go is judged as if she had stayed. One that's still open when she ends the crossing is missed if a tenth of a second of it had passed.
- Her *mark* is the platform that she owes, or else the cord or platform that the rehearsal left for her next ribbon. A *step* is a tenth of a second or more in which, at every tick, letting go and steering one way lands her fewer places from the mark, on either side of it.
  - Each step in the next five seconds is a thin blue bar, which a green one covers. An arc that lands nearer the mark is blue, unless it's green. In the air that's judged from the hold that she left, and the mark moves on as she takes a ribbon. A step is never a missed opening.
  - The advice prefers a green bar, and then a blue one. With neither, off the mark, it says to climb down to the bottom, where there's always a bar in sight, as there is on a platform. It first looks for half a second after a landing. On the mark it says to climb to the diamond, and wait.
  - A pause on a hold shows every bar of the next five seconds, whoever has her, even if she had only just landed or climbed. Unless the coach has her, a pause says what the green bars are for, or the blue ones if there are only those. On a hold with no bar of either color, it gives the advice.
- G or "Show me" hands her to the *coach*, and ends a pause. It does nothing while she's in the air or bouncing.
  - The coach waits half a second, and again after each landing. It then does as the advice says, with a player's controls, and takes the soonest bar of the color that's preferred. The page says that it has her, in place of the advice, and lights the buttons that it presses.
  - It hands her back when she next has a hold with one more ribbon at least, or stands on the platform that she owed. The crossing then pauses, unless it's finished.
  - Controls that were already held are ignored meanwhile, and count again afterward. G again, or a new press of any control, takes her back at once, even in the air. That press acts as usual, and taking her back with G neither starts nor ends a pause.
  - The coach keeps her through a pause, the help, slow motion and leaving the window. R and B dismiss it. C during its leap lets it finish that leap first.
  - Once the coach has climbed or let go, the crossing is *coached*. The top bar and the summary say so. It earns no stars, and saves no best.
  - The chart draws the route differently wherever the coach had her, and a replay shows what it did. An opening isn't missed if the coach had her at any moment of it. Both hold even if it only waited, and the crossing isn't coached.
- A finished crossing that isn't coached earns a star, another for no falls, and a third if its time is less than the rehearsal's as they're shown, in tenths of a second. Slow motion slows the clock too, and costs no star. The browser keeps the best for each act but the encore, even one that was earned under earlier rules.
- R and B act at once, without asking. A crossing is short, and a quick retry matters more.
- The press of Let go that ends a pause doesn't make her leap, but one that came just before the pause does.
- A control stays held through a pause, or starting again in mid-crossing. Leaving the window or opening the help releases them all, and a crossing that's begun from the acts or the chart starts with none held.
- Leaving the window pauses a crossing. Ending one in the air lets her come down first, without steering unless the coach has her.
- A crossing of over 90 seconds is charted in parts, and the slider moves through them.
- The patterns' names on the chart always stand clear of each other. Two that would touch are moved apart, and their lines stay where they are.
- Starting a replay brings the whole stage into view, with the score. A swipe that scrolls the page or the chart neither stops a replay nor changes the moment, even if it begins on the slider. A tap on the chart goes to that moment, and so does a sideways drag where the whole chart fits. The mouse goes there as soon as it's pressed.
- A chart that doesn't fit scrolls sideways to its cursor whenever that moves, or the window's width changes. The lanes' names stay in view.
- A rehearsal draws no arc that ends in the net, since that would run through the title.
- **The page is laid out for every window of at least 360 by 640 upright, or 568 by 320 sideways.** In those, with touch or a mouse, every button, the bars and the acrobat are wholly in view during a crossing, without scrolling.
  - In a rehearsal, a crossing or a pause, she, her rope or platform and her next ribbon are never under words, a shade or the overhead view. Only a fall to the net may pass behind them. A tooltip isn't counted, since it only shows while its button is pointed at or has the focus. Where the picture is too small to have room in its corners, they go below it, or beside it in a low window.
  - The picture doesn't jump as a pause begins or ends. The title and "Perform this act" are on the first screen.
- While she's crossing in a low, wide window such as a sideways phone's, the stage is drawn at least half as large again as would fit, and the view follows her up and down too.

## The code

In site/src, rules/ has the game, show.stet has the page's state and clock, input.stet has what's being pressed, and taps.stet lets a button be tapped while other fingers are down. scene/ draws the stage, panels/ what's round it, and review/ the chart. The page doesn't run rules/promises.stet, which has the claims that take many ticks to state, or anything in slow/.

The page uses Stet's look, icons, dialog, tooltips and shortcuts. It leaves these parts:
- widgets/shortcuts for climbing, steering and letting go, since those need to hear a key's release.
- widgets/tabs for the acts, since they have no panel of their own, and pressing the encore again draws a new course.
- widgets/toasts for the advice, which changes too often for a notice, and for saying that the coach has her, which has to last just as long as it does.
- extra/zoomable for the chart, since dragging there moves through time.
- extra/panes and extra/data_table, since nothing is resized and there's no table.
