// What begins and ends a pause, what it shows, and that it changes nothing.
import random
import test_tabs { BrowserTab, becomes_true, css, wait }
import ./helpers {
  Lane, advice, is_on, land_short_of_the_mark, lane, let_go_at, place_of, ready_for, score,
  start_act, wait_for_clock, whereabouts,
}
import ./rules/acrobat { Climb, Controls }
import ./rules/acts { Act }
import ./rules/crossing { Crossing }
import ./rules/flight { Flight, Leap, Steer }
import ./rules/forecast { Forecast }
import ./rules/openings
import ./rules/spans { Span }
import ./scene/figure
import ./words

with test_tabs

const about_green = "Green bars show when to let go, for each way of steering."
const about_blue = "Blue bars show leaps that bring you nearer."
const climb_down = "No bar in sight. Climb down to the bottom of the rope."

// Each bar's first and last moments, if the crossing's clock shows so many tenths of a second.
fn times(bars: [Span], now: Int) -> List<Text> {
  bars.map(bar => {
    tenths = [bar.from, bar.until - 1].map(ticks => now + (ticks + 6) / 12)
    tenths.map(it => "{it / 10}.{it % 10}").join(" to ")
  })
}

fn pause_at(tab: BrowserTab, tenths: Int) {
  wait_for_clock(tab, tenths)
  tab.press("p")
}

test "the clock waits for the first control, and Space starts it without leaping" {
  tab = start_act(:staircase)
  wait(3s)
  expect tab.is_visible("Ready?") and score(tab) == ["0 of 9", "0.0 s", "0"]
  tab.press("space")
  wait(520ms)
  expect not tab.is_visible("Ready?") and score(tab)[1] == "0.5 s"
  expect place_of(tab, ".acrobat").y == 190.0
}

test "a pause holds her in the air, and she flies on afterward" {
  tab = start_act(:staircase)
  tab.press("p")
  tab.press("space")
  wait(300ms)
  tab.press("p")
  frozen = place_of(tab, ".acrobat")
  wait(2s)
  expect tab.is_visible("Paused") and place_of(tab, ".acrobat") == frozen and frozen.y < 150.0
  tab.click("Pause")
  wait(1200ms)
  expect place_of(tab, ".acrobat").y == 190.0
}

test "a leap that's paused in the air still lands, if its key is held throughout" {
  set_time_limit(2m)
  tab = start_act(:staircase)
  tab.key_down("right")
  wait(2s)
  tab.press("space")
  wait(100ms)
  for _ in 0..2 { tab.press("p") }
  wait(2s)
  expect whereabouts(tab) == "on cord 1"
}

test "leaving the tab pauses the crossing, and releases the keys" {
  tab = start_act(:staircase)
  tab.key_down("right")
  wait(1s)
  tab.hide()
  tab.show()
  wait(5s)
  expect tab.is_visible("Paused") and score(tab)[1] == "1.0 s"
  tab.press("space")
  tab.press("space")
  wait(500ms)
  expect place_of(tab, ".acrobat").x == 72.0 and place_of(tab, ".acrobat").y < 120.0
}

test "the help pauses the crossing, and keeps the keys to itself" {
  tab = start_act(:staircase)
  tab.key_down("right")
  wait(500ms)
  tab.press("h")
  tab.press("left")
  wait(1s)
  expect tab.is_visible("How to cross") and score(tab)[1] == "0.5 s"
  tab.click("Got it")
  expect not tab.is_visible("How to cross") and tab.is_visible("Paused")
  expect tab.texts(css(".lane-label.chosen")) == ["No steering"]
}

test "a pause says how to go on, for the coach or for the player" {
  set_time_limit(2m)
  tab = ready_for(:staircase)
  let_go_at(tab, 30, "left")
  wait_for_clock(tab, 75)
  for key in ["g", "p"] { tab.press(key) }
  expect tab.texts(css(".placard :is(h2, p)")) == ["Paused", "Unpause for the coach to go on."]
  tab.press("g")
  expect tab.texts(css(".placard :is(h2, p)")) == ["Paused", "Press any control to go."]
}

test "a pause just after a landing shows the bars beyond the first few" {
  set_time_limit(2m)
  tab = ready_for(:staircase)
  let_go_at(tab, 38, "right")
  wait_for_clock(tab, 59)
  tab.press("space")
  pause_at(tab, 73)
  expect whereabouts(tab) == "on cord 4" and advice(tab) == about_green
  expect times(lane(tab, :left).green, 73) == ["8.6 to 9.4", "10.8 to 11.3", "11.3 to 11.7"]
  expect times(lane(tab, :straight).blue, 73) == ["8.6 to 9.4", "10.9 to 11.6"]
  expect tab.count(css(".lane-right rect")) == 0
}

test "so does a pause in a climb" {
  tab = ready_for(:staircase)
  let_go_at(tab, 20, "right")
  wait_for_clock(tab, 35)
  tab.key_down("down")
  pause_at(tab, 37)
  right = times(lane(tab, :right).green, 37)
  expect right.has("4.8 to 6.3") and right.has("6.9 to 8.5")
  expect times(lane(tab, :straight).green, 37).has("7.4 to 8.1")
  expect tab.count(css(".lane-left rect")) == 0
}

test "a pause with only blue bars shows them all, and says what they're for" {
  tab = land_short_of_the_mark()
  pause_at(tab, 21)
  expect times(lane(tab, :right).blue, 21) == ["3.3 to 3.7", "5.3 to 5.7"]
  expect tab.count(css(".lane rect")) == 2 and advice(tab) == about_blue
}

test "a second chance with only blue bars says so too" {
  tab = ready_for(:staircase)
  tab.press("t")
  let_go_at(tab, 30, "right")
  expect becomes_true(3s, () => tab.is_visible("Second chance"))
  expect whereabouts(tab) == "on the left platform" and score(tab)[..2] == ["1 of 9", "2.0 s"]
  expect tab.count(css(".lane rect")) == 3 and tab.count(css(".blue")) == 3
  expect advice(tab) == about_blue
}

test "a pause just after a landing finishes looking for bars" {
  set_time_limit(2m)
  tab = land_short_of_the_mark()
  wait_for_clock(tab, 20)
  expect tab.count(css(".lane rect")) == 0 and advice(tab) == "Looking for an opening…"
  tab.press("p")
  expect tab.count(css(".lane-right .blue")) == 2
  expect advice(tab) == about_blue
  expect tab.count(css(".lane .green")) == 0
}

test "a pause gives the advice just when she's on a hold with no bar, and the coach hasn't got her" {
  set_time_limit(2m)
  tab = land_short_of_the_mark()
  tab.key_down("up")
  wait_for_clock(tab, 35)
  tab.press("p")
  expect tab.count(css(".lane rect")) == 0 and advice(tab) == climb_down

  for key in ["g", "p"] { tab.press(key) }
  expect advice(tab) == "The coach has her. Any control takes her back."
  tab.press("g")
  expect tab.is_visible("Paused") and advice(tab) == climb_down

  for _ in 0..2 { tab.press("space") }
  wait_for_clock(tab, 37)
  tab.press("p")
  expect tab.count(css(".lane rect")) == 0 and advice(tab) == about_green
}

test "a Let go that's pressed just before a pause still counts when it ends" {
  tab = ready_for(:staircase)
  let_go_at(tab, 20, "right")
  for _ in 0..2 { tab.press("p") }
  wait_for_clock(tab, 30)
  expect whereabouts(tab) == "on cord 1"
}

test "but not after starting again, or the help, which releases every control" {
  tab = ready_for(:staircase)
  let_go_at(tab, 1, "right")
  for key in each(["r", "p"], ["h", "escape", "p"]) { tab.press(key) }
  wait_for_clock(tab, 5)
  expect whereabouts(tab) == "on the left platform"
}

// The page's crossing, and a twin that has the same controls but is never paused.
type Pair {
  tab: BrowserTab,
  gives_second_chances: Bool,
  twin: Crossing,
  forecast: Forecast,
  pressed: Controls = Controls {},
}

fn Pair.new(act: Act, gives_second_chances: Bool) -> Pair {
  tab = ready_for(act)
  if gives_second_chances { tab.press("t") }
  tab.press("p")
  twin = Crossing(Frozen.of(act.course()))
  Pair { tab, gives_second_chances, forecast: twin.new_forecast(), twin }
}

fn keys_for(held: Controls) -> List<Str> {
  [held.steer.name, held.climb.name].filter(name => name is not "straight" | "still")
}

fn Pair.hold(edit self, steer: Steer, climb: Climb) {
  for key in keys_for(@pressed) { @tab.key_up(key) }
  (@pressed.steer, @pressed.climb) = (steer, climb)
  for key in keys_for(@pressed) { @tab.key_down(key) }
}

fn Pair.let_go(edit self) {
  @tab.press("space")
  @pressed.lets_go = true
}

fn Pair.toggle_coach(edit self) {
  @tab.press("g")
  if @twin.coach is none { @twin.hand_over() } else { @twin.take_back() }
}

// One frame of 12 ticks, which a second chance or the coach's handing her back cuts short.
fn Pair.play_frame(edit self) {
  for _ in 0..12 {
    had_coach = @twin.coach is not none
    @twin.play(@pressed, edit @forecast)
    @pressed.lets_go = false
    if @gives_second_chances and @twin.acrobat.has_just_met_the_net() {
      @twin.go_back()
      @forecast = @twin.new_forecast()
      break
    }

    if had_coach and @twin.coach is none { break }
  }

  // The page's first frame after a pause moves nothing.
  weights = ["#weight-14", "#weight-15"]
  before = weights.map(weight => place_of(@tab, weight))
  while weights.map(weight => place_of(@tab, weight)) == before { wait(100ms) }

  expect score(@tab)[1] == words.duration(@twin.span().ticks())
  expect place_of(@tab, ".acrobat").distance_to(figure.drawn_position(@twin.acrobat)) < 0.1
  if is_on(@tab, "Pause") { @look_and_go_on() }
}

fn Pair.pause_and_go_on(self) {
  @tab.press("p")
  @look_and_go_on()
}

// The parts of a lane's bars that haven't crossed the line.
fn still_to_come(drawn: Lane) -> Lane {
  Lane {
    blue: drawn.blue.map(bar => Span { ..bar, from: max(0, bar.from) }),
    green: drawn.green.map(bar => Span { ..bar, from: max(0, bar.from) }),
  }
}

fn Pair.look_and_go_on(self) {
  (her, course) = (@twin.acrobat, @twin.course)
  lanes = Steer.all.map(steer => Lane {
    blue: slow_bars(@twin, steer, flown => openings.lands_nearer(flown, her, course)),
    green: slow_bars(@twin, steer, flown => openings.makes_progress(flown, her, course)),
  })

  expect Steer.all.map(steer => still_to_come(lane(@tab, steer))) == lanes
  given = advice(@tab)
  if @twin.coach is not none {
    expect given == "The coach has her. Any control takes her back."
  } else if her.posture is not :holding or lanes.any(it => not it.green.is_empty()) {
    expect given == about_green
  } else if lanes.any(it => not it.blue.is_empty()) {
    expect given == about_blue
  } else {
    expect given.contains("Climb") or given.starts_with("You’re on the mark")
  }

  @tab.press("p")
}

// Flies every leap of the next five seconds. A bar that's passing the line also counts the ticks
// that have gone by since she had this grip.
fn slow_bars(crossing: Crossing, steer: Steer, is_good: fn(Flight) -> Bool) -> List<Span> {
  her = crossing.acrobat
  if her.posture is not :holding { return [] }
  var first = 0
  while first > -12 and her.tick + first > crossing.course.start {
    earlier = crossing.replay(her.tick + first - 1)
    if earlier.posture is not :holding or earlier.hold != her.hold { break }
    if earlier.ribbons != her.ribbons { break }
    first -= 1
  }

  var bars = List<Span>(), from = first
  for ahead in first..=600 {
    if ahead < 600 and is_good(Leap { from: her.hold, tick: her.tick + ahead, steer }.fly()) {
      continue
    }

    if ahead - from >= 12 and ahead > 0 { bars.push(Span { from: max(0, from), until: ahead }) }
    from = ahead + 1
  }

  bars
}

test "any pause shows every bar of her hold, and she and the coach go on as if there'd been none" {
  set_time_limit(5m)
  act = each(Act.staircase, Act.rows, Act.round_trip)
  var pair = Pair(act, act != :staircase), rng = random.new(Int(act))
  for _ in 0..200 {
    if rng.below(if pair.twin.coach is none { 25 } else { 60 }) == 0 { pair.toggle_coach() }
    if pair.twin.coach is none and rng.below(8) == 0 {
      pair.hold([Steer.right, :right, :straight, :left][rng.below(4)], Climb.all[rng.below(3)])
    }

    if pair.twin.coach is none and rng.below(12) == 0 { pair.let_go() }

    // She's paused in every frame of a climb, and of the half second after a landing.
    her = pair.twin.acrobat
    is_new = her.posture is :holding and pair.twin.replay(her.tick - 60).hold != her.hold
    if is_new or rng.below(10) == 0 { pair.pause_and_go_on() }
    pair.play_frame()
  }
}

test "the coach climbs on past the bars that a pause shows on the way down" {
  set_time_limit(3m)
  var pair = Pair(:rows, false)
  pair.hold(:right, :up)
  for tenths in 0..35 {
    if tenths == 10 { pair.let_go() }
    pair.play_frame()
  }

  expect pair.twin.acrobat.hold == :rope(1, 90)
  pair.toggle_coach()
  while pair.twin.acrobat.posture is :holding {
    pair.pause_and_go_on()
    pair.play_frame()
  }

  expect pair.twin.acrobat.hold == :rope(1, 0)
}
