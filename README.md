# Crossing the Pendulum Wave

A game in a web page, made of HTML and SVG. Fifteen pendulums hang in a circus tent. The shortest swings 30 times a minute and the longest 16, so the row melts from a snake into scattered rows, and lines up again on the minute. You leap an acrobat across them, collecting ribbons in order. Afterward, a chart of the swings shows your route and the openings that you missed, and you can replay any moment of it.

It's written in Stet, whose pages are experimental. This one has only been tried in Chromium.

    stet run --watch    # serves it at http://127.0.0.1:8080, and needs Node 22.15 or later
    stet test
    stet prove
    stet release        # writes the site to site/dist

## Playing

Choose one of five acts, watch the program rehearse it, and then perform it yourself.

| Key | |
|-|-|
| ↑ ↓, or W S | Climb |
| Space | Let go |
| ← →, or A D | Steer, for as long as it's held |
| P, R, C, B | Pause, start again, end and see the chart, go back to the acts |
| L, M, H | Slow motion, sound, help |

Each has a button too, for a touch screen. While you're crossing, Space always lets go, so use Enter to press a button that has the focus.

The dotted arc shows where you'd go if you let go now. Green bars under the stage show the openings in the next five seconds. A gold diamond marks where the rehearsal took off for the next ribbon.

## Its rules

These three are from SPEC.md. The code that keeps them is in site/src/rules, which has no vars or views.

**Each pendulum completes a whole number of swings per cycle, and all line up exactly when it ends.**
- Proved (wave.stet): each goes through its swings at an even rate, with one more to a cycle than its neighbor. All have exactly the same angle at the end of every cycle, neighbors are in step at no other time, and every cycle is the same as the first.
- Only tested: that the angles count out to 30 down to 16 swings, and where the cords are drawn.

**A ribbon is placed only on a leap that the program has already flown.**
- Proved (ribbon.stet, flight.stet): every ribbon hangs at a point of a whole flight, which follows the rules of motion at every tick and ends on a rope or a platform.
- Only tested: those rules of motion themselves, and that a player's leap follows them too. Also that a course is found for each act and all 60 encores, and can be finished with a player's controls.

**Falling never takes back a collected ribbon.**
- Proved (acrobat.stet, crossing.stet): no tick of play loses a ribbon, whatever is pressed, and one is gained just when she touches the next in the air.
- Only tested: how near counts as touching, and the count on the page. Starting again begins a new crossing, with no ribbons.

It's also proved that adding a result never worsens an act's best time or stars. A proof says nothing about a call that panics or never ends. That a flight ends is only tested, as are the openings, the advice, the chart, the replay, the stars, saving and the controls. The pendulums' notes are tested, but nobody has listened to them.

## What the brief left open

- Only the thick rope at the end of a cord can be held. She catches the first that she meets on the way down, and falls more gently than the weights would.
- The net throws her back to the hold that she left, which takes a second and a half.
- An *opening* belongs to one way of steering: left, right or not at all. It's a tenth of a second or more in which, at every tick, letting go and steering that way takes the next ribbon and lands safely. Once she has them all, it has to land on the last platform. Two briefer chances with different steering don't add up to one.
  - Each green bar is one opening, supposing that she stays on her present hold.
  - The chart judges from where she really was. It draws and counts openings that overlap or touch as one, since she could only have taken one of them. That's *missed* unless she let go during it, however she then steered.
- A finished crossing earns a star, another for no falls, and a third for beating the rehearsal's time. Slow motion slows the clock too, and costs no star. The browser keeps the best for each act but the encore.
- Leaving the window pauses a crossing. Ending one in the air lets her come down first, without steering.
- A crossing of over 90 seconds is charted in parts, and the slider moves through them.

## The code

In site/src, rules/ has the game, show.stet has the page's state and clock, and input.stet has what's being pressed. scene/ draws the stage, panels/ what's round it, and review/ the chart.

The page uses Stet's look, icons, dialog, tooltips and shortcuts. It leaves these parts:
- widgets/shortcuts for climbing, steering and letting go, since those need to hear a key's release.
- widgets/tabs for the acts, since they have no panel of their own, and pressing the encore again draws a new course.
- widgets/toasts for the advice, which changes too often for a notice.
- extra/zoomable for the chart, since dragging there moves through time.
- extra/panes and extra/data_table, since nothing is resized and there's no table.
