# Crossing the Pendulum Wave

This is a game of timing, in a web page made of HTML and SVG. Fifteen pendulums hang in a circus tent, and their pattern melts from a snake into scattered rows and back again. You leap an acrobat across them, collecting ribbons in order. Afterward, a chart shows your route and the openings that you missed, and you can replay any moment.

## Make your first leap

You need Stet, and Node 22.15 or later. Run this in the project's folder:

    stet run --watch

1. Open http://127.0.0.1:8080. The program is rehearsing The Staircase, the first of five acts.
2. Click **Perform this act**. The page says "Ready?".
3. Hold down **→**, and keep it down. The clock starts.
4. When the clock shows about 2.0 s, press **Space**. Any time from 1.3 s to 2.3 s will do.

She flies through the first ribbon and catches cord 1, and the top bar shows "1 of 9". If she misses, release →, press R, and go back to step 3.

From there, follow the advice under the stage. The dotted arc shows where she'd go if you let go now, and the green bars show when to let go. If you're stuck, press G, and a coach takes her to the next ribbon.

| Key | What it does |
|-|-|
| ↑ ↓, or W S | Climb |
| Space | Let go |
| ← →, or A D | Steer, for as long as it's held |
| G | Show me: hand her to the coach, or take her back |
| T | Switch second chances, which let you try a fallen leap again |
| P, R, C, B | Pause, start again, end and see the chart, go back to the acts |
| L, M, H | Slow motion, sound, help |

Each has a button too, for a touch screen.

## What is proved, and what is only tested

The prover shows that the pendulums line up, that every ribbon hangs on a leap that can be flown, that no fall loses a ribbon, and that no bar leads into the net. All that the page draws, says or plays is only tested, and so is what each key and button does. Stet's pages are experimental, and this one has only been tried in Chromium, never on a real phone. Nobody has listened to its sound.

Each rule below is listed as proved or as only tested. The proofs have three limits:
- A proof says nothing about a call that panics or never ends. That every flight ends is only tested, by trying the launch from every grip at every tick.
- The proofs in show.stet and commands.stet rest on Stet's experimental model of a page. They cover single functions, and the clock that calls those is only tested.
- The compiler checks that only the places listed in app.stet start a crossing, give one up or send one back. New code in show.stet could still leave a crossing, or put back an earlier one.

## The rules

The rules in bold must always hold. A *tick* is 1/120 of a second. A *hold* is a platform, or one grip on a rope. A *crossing* is one attempt at an act.

### The pendulums

**Each pendulum completes a whole number of swings per cycle, and all line up exactly when it ends.** This is proved, in wave.stet. Each swings at an even rate, once more per cycle than its neighbor. Neighbors are in step at no other time, and every cycle is the same.

It's only tested that the angles count out to 30 swings a minute for the shortest, and 16 for the longest.

### Ribbons and falls

These are proved, mostly in ribbon.stet, acrobat.stet and promises.stet:
- **A ribbon is placed only on a leap that the program has already flown,** and that ends on a hold. A player who lets go from the same hold at the same tick, and steers the same way, follows that flight exactly, and takes the ribbon if it's hers to take.
- She gains a ribbon just when she touches the next one in the air, unless the turn locks it. So one leap can take several.
- A player can finish any course that the program finds, in the rehearsal's time and without a fall, with at least two seconds between leaps.
- **Falling never takes back a collected ribbon.** Nor does any other change to a crossing, even one that's added later, or pausing, the help, slow motion, the second chances switch or a replay.
- **Every fall is counted exactly once,** as she meets the net. Unless she gets a second chance, the net returns her to the very hold that she left, after a second and a half.

These are only tested:
- Only the thick rope at the end of a cord can be held, and she catches the first that she meets on the way down. She falls more gently than the weights would. How near counts as touching is only tested too.
- The program finds a course for each act and all 60 encores, and its rehearsal finishes it. The acts forgive a leap that's a tenth of a second early or late.
- There's always an encore whose ribbons differ from those that it replaces. That's also checked on every call.
- Switching the sound or saving a result keeps the ribbons. Starting again begins a new crossing with none, and going back to the acts gives one up.

### The turn

**Nobody has ribbon 8 of There and Back without having stood on the right platform with the first seven, and falling never takes back that landing.** A visit with fewer doesn't count.

This is proved, in acrobat.stet and promises.stet, for any course with just one leap from that platform. The proof leaves out second chances, but they're proved to add no ribbon and to keep the landing.

It's only tested that There and Back is such a course. Until she has turned, ribbon 8 is an empty outline that she passes through, and she faces right.

### Bars and advice

She *owes* the right platform when the turn is due, and the last platform once she has every ribbon. Her *mark* is the platform that she owes, or else the cord or platform that the rehearsal left for her next ribbon. A gold diamond shows the rehearsal's grip.

It's proved, in forecast.stet and openings.stet, that letting go on a bar and steering as its lane says never ends in the net. The check on a leap for her next ribbon is proved to accept the rehearsal's own, and to refuse one that goes backward unless she has overshot.

The rest is only tested, and the bars are compared with a slow model:
- The bars show the next five seconds, supposing that she keeps her hold. Each is a tenth of a second or more in which one way of steering works at every tick. Briefer chances with different steering don't add up.
- A green bar is an *opening*: its leap takes the next ribbon and lands safely, or lands on the platform that she owes. A player who copies any rehearsal has one at every takeoff.
- A leap for a ribbon is *backward* if it lands behind where it left, going by the rehearsal's way for that ribbon. It still takes the ribbon, but it's only an opening if she has *overshot*, and is beyond her mark.
- A thin blue bar, which the help calls a step, lands her fewer places from her mark, on either side. A green bar covers a blue one.
- The arc is green or blue by the same rules. In the air it's judged from the hold that she left, and the mark moves on as she takes a ribbon. A rehearsal draws no arc that ends in the net.
- The advice prefers a green bar, and then a blue one. With neither, on the mark, it says to climb to the diamond and wait. Off the mark, it looks for half a second after a landing, and then says to climb down to the bottom. There, as on a platform, there's always a bar.

### The coach

These are proved, in coach.stet, crossing.stet and show.stet:
- **Handing her over or taking her back never moves her, changes the clock or loses a ribbon.** The coach can only be handed her on a hold.
- The coach has only a player's controls. Given the bars for her hold, it only chooses a leap that lands safely, and it keeps to its steering in the air.
- A crossing is *coached* from the first tick in which she climbs or lets go while the coach has her. Nothing clears that, not even a second chance.

These are only tested:
- **From any hold, at any moment of any act or encore, a coach that's left alone gets her the next ribbon, or the platform that she owes, within 60 seconds and without a fall.** slow/coach_everywhere.stet works out a model coach's time from every start, and the longest is 35.1 s. The real coach is tried from 2,520 of them, and is never slower.
- G hands her over, and ends a pause. The coach waits half a second, then and after each landing. It follows the advice for her hold, and takes the soonest bar of the preferred color.
- The page says that the coach has her, in place of the advice, and lights the buttons that it presses. The top bar and the summary say when a crossing is coached.
- The coach hands her back when she has a hold with another ribbon, or stands on the platform that she owed. The crossing then pauses, unless it's finished.
- Until then she obeys the coach, and controls that were already held are ignored. A new press of any control takes her back at once, even in the air, and acts as usual. So does G, which then neither starts nor ends a pause.
- The coach keeps her through a pause, the help, slow motion and leaving the window. R and B dismiss it.

### Second chances

If second chances are on as she meets the net, the crossing goes back and pauses, in place of the bounce.

These are proved, in crossing.stet and show.stet:
- **A second chance only ever puts her on a hold that she really had, at the moment that she had it.** It's on the rope or platform that she left. Time that was undone earlier doesn't count.
- She keeps the fall, and any ribbon that she took during it.
- **With the switch off, every crossing plays as it would without second chances.**

These are only tested:
- T switches them during a crossing, and neither starts nor ends a pause. They're off when the page loads, and stay as set from one crossing to the next.
- She goes back to a second before she let go, or to when she got to that rope or platform if that's later. Landing where she left, or being thrown back there, counts as getting there.
- The clock, the pendulums, the bars and the chart's record go back with her, and the bars are for what she now has to do. The page says "Second chance" until the pause ends, and the coach doesn't get her again.
- The fall and any such ribbon count from the moment that she went back to, where the chart marks the ribbon. They move back again if a later second chance undoes that moment.

### Pauses

Both of these rules are proved in part:
- **A pause on a hold shows all of that hold's bars, however she came to it** and whoever has her. It's proved that a filled forecast is for her hold, and reaches five seconds ahead. That a pause draws its bars is only tested, against a slow model.
- **Pausing and going on never changes what she or the coach then does.** It's proved that P leaves the crossing just as it was. That it leaves the controls and the coach's bars is only tested, against a twin that's never paused.

These are only tested:
- Unless the coach has her, a pause says what the green bars are for, or the blue ones if there are only those. On a hold with no bar, it gives the advice.
- Any control ends a pause. A Let go that ends one doesn't make her leap, but one that came just before the pause does.
- Leaving the window or opening the help pauses a crossing, and releases every control.

### Keys and fingers

These are only tested, with Chromium's emulated touch screen:
- **One tap on a button acts exactly once, and releases nothing that another finger holds, unless it opens the help or leaves the crossing.** A finger that slides off a button does nothing.
- A control stays held through a pause, or through starting again in mid-crossing. A crossing that's begun from the acts or the chart starts with none held.
- During a crossing Space lets go, so outside the help, Enter presses the button that has the focus.
- W, A, S and D go by their place on the keyboard. The shortcuts go by the letter, so a layout without those letters needs the buttons.
- R and B act without asking, since a crossing is short. C in the air lets her come down first, and bounce even with second chances on. She isn't steered then, unless the coach has her.

### Stars and bests

These are proved, in honors.stet:
- **A coached crossing never earns a star or changes a saved best,** since it has no result to save.
- Adding a result keeps the better of its time and the act's best, and likewise the stars.

These are only tested:
- Finishing earns a star, no falls earns another, and beating the rehearsal's time as it's shown, in tenths of a second, earns a third.
- Times go by the crossing's clock, even if slow motion slowed it or second chances wound it back.
- The browser keeps the best for each act but the encore, even one that was earned under earlier rules. Nothing is saved without a result.

### The chart and the replay

These are proved, in crossing.stet, spans.stet and show.stet:
- The review opens at the crossing's last moment. The record gives her just as she was at any tick, with her ribbons then, and leaves out time that was undone.
- Joining openings neither adds a tick nor loses one, and no missed opening has a tick that's recorded as the coach's.

These are only tested:
- Openings that overlap or touch count as one. That's *missed* unless she let go during it, however she steered, or the coach had her at any moment of it. A blue bar is never missed.
- The chart judges from where she really was, so an opening that she climbed through is missed even if it never had a green bar. One that's still open at the end is missed if a tenth of a second of it had passed.
- A chance that she cuts short by letting go is judged as if she had stayed.
- The route is drawn differently wherever the coach had her, even if it only waited. A replay shows the record at the moment that's chosen, whoever had her.
- A crossing of over 90 seconds is charted in parts, and the slider moves through them. Patterns' names that would touch are moved apart, and their lines stay put.
- Starting a replay brings the whole stage and the score into view.
- A tap or a press of the mouse on the chart goes to that moment, and so does a sideways drag where the whole chart fits. A swipe that scrolls neither stops a replay nor changes the moment, even if it begins on the slider.
- A chart that doesn't fit scrolls to its cursor whenever that moves or the window's width changes, and the lanes' names stay in view.

### The layout

These are only tested, in some 160 sizes of window, with the fonts that Chromium had:
- **The page is laid out for every window of at least 360 by 640 upright, or 568 by 320 sideways.** With touch or a mouse, every button, the bars and the acrobat are wholly in view during a crossing. The title and "Perform this act" are on the first screen.
- In a rehearsal, a crossing or a pause, she, her rope or platform and her next ribbon are never under words, a shade or the overhead view. Only a fall to the net may pass behind them, and a tooltip doesn't count. Where the picture's corners are too small for them, they go below it, or beside it in a low window.
- The picture doesn't jump as a pause begins or ends.
- While she's crossing in a low, wide window, the picture is at least half as large again as would fit, and follows her up and down too.

## For the next programmer

    stet test       # runs the tests, which takes about a quarter of an hour
    stet prove      # proves the claims
    stet release    # writes the site to site/dist
    stet build slow/coach_everywhere.stet && tmp/coach_everywhere

The last takes some five minutes, so the gate doesn't run it. Run it after a change to the flights, the courses, the advice or the coach.

In site/src, rules/ has the game, with no vars or views. show.stet has the page's state and clock, input.stet has what's being pressed, and words.stet chooses the line of advice. scene/ draws the stage, panels/ draws what's round it, and review/ draws the chart. site/layout.css describes the stage's three layouts. The page doesn't run rules/promises.stet, which has the claims that take many ticks to state.

A file's tests are beside it. The coach, second chances, pauses, the turn and the layout cross several files, so each has a .tests file of its own. Shared helpers are in the two helpers.tests, and the rules' slow models are in rules/models.tests.

The page uses Stet's look, icons, dialog, tooltips and shortcuts. It leaves these parts:
- widgets/shortcuts doesn't suit the controls, which need to hear a key's release.
- widgets/tabs doesn't suit the acts, which have no panels, and whose encore is pressed again for a new course.
- widgets/toasts doesn't suit the advice, which changes too often, or the coach's notice, which has to last as long as it has her.
- extra/zoomable doesn't suit the chart, where dragging moves through time.
- extra/panes and extra/data_table aren't needed, since nothing is resized and there's no table.
