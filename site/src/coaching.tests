// The coach, as a player meets it.
import test_tabs { BrowserTab, becomes_true, css, wait }
import ./helpers {
  copy_leaps, perform, place_of, ready_for, score, summary, take_off, wait_for_clock, whereabouts,
}
import ./rules/acts { Act }

with test_tabs

const coached_summary = "This crossing was coached, so it earns no stars and saves no best."

fn has_coach(tab: BrowserTab) -> Bool {
  tab.is_visible("The coach has her. Any control takes her back.")
}

fn is_coached(tab: BrowserTab) -> Bool { tab.texts(css("header .coached")) == ["Coached"] }

fn lit(tab: BrowserTab) -> List<Str> {
  ["left", "right", "up", "down", "let_go"].filter(name => tab.count(css(".pad-{name}.held")) == 1)
}

fn wait_for_hand_back(tab: BrowserTab) { expect becomes_true(60s, () => not has_coach(tab)) }

// The coach has just let go of The Staircase's left platform, steering right.
fn in_the_coachs_leap() -> BrowserTab {
  tab = ready_for(:staircase)
  tab.press("g")
  expect becomes_true(5s, () => whereabouts(tab) == "leaping from the left platform")
  tab
}

test "the coach lights what it presses, ignores what was held, and hands her back paused" {
  tab = ready_for(:staircase)
  for key in ["left", "up"] { tab.key_down(key) }
  tab.press("p")
  tab.click("Show me")
  wait_for_clock(tab, 4)
  expect has_coach(tab) and not is_coached(tab) and lit(tab) == []
  wait_for_clock(tab, 8)
  expect lit(tab) == ["right"] and tab.texts(css(".lane-label.chosen")) == ["Right"]
  expect becomes_true(5s, () => lit(tab) == ["right", "let_go"])
  expect is_coached(tab)

  wait_for_hand_back(tab)
  handed_back = score(tab)
  wait(1s)
  expect tab.is_visible("Paused") and score(tab) == handed_back and handed_back[0] == "1 of 9"
  expect whereabouts(tab) == "on cord 1" and tab.count(css(".lane rect")) > 0
  expect lit(tab) == ["left", "up"] and is_coached(tab)
}

test "G again or any new press takes her back in the air, where she is, and that press acts" {
  set_time_limit(2m)
  (key, held) = each(("g", []), ("left", ["left"]), ("s", ["down"]), ("space", ["let_go"]))
  tab = in_the_coachs_leap()
  before = (place_of(tab, ".acrobat"), score(tab))
  tab.key_down(key)
  expect not has_coach(tab) and is_coached(tab) and lit(tab) == held
  expect (place_of(tab, ".acrobat"), score(tab)) == before

  // She's in the air, so the coach can't have her again, and G doesn't end a pause.
  tab.key_up(key)
  tab.press("p")
  tab.press("g")
  expect not has_coach(tab) and tab.is_visible("Paused")
  expect tab.attribute("Show me", "aria-disabled") == "true"
}

test "Space takes her back from a hold, and lets go as usual" {
  tab = ready_for(:staircase)
  tab.press("g")
  wait_for_clock(tab, 3)
  tab.press("space")
  wait_for_clock(tab, 6)
  expect whereabouts(tab) == "leaping from the left platform" and not is_coached(tab)
}

test "the coach keeps her through a pause, the help, slow motion and leaving the window" {
  tab = in_the_coachs_leap()
  for keys in [["p", "l", "p"], ["h", "escape", "p"]] {
    for key in keys {
      tab.press(key)
      expect has_coach(tab)
    }
  }

  tab.hide()
  tab.show()
  expect has_coach(tab) and tab.is_visible("Paused")
  tab.press("p")
  wait_for_hand_back(tab)
  expect whereabouts(tab) == "on cord 1" and score(tab)[0] == "1 of 9"
}

test "R and B dismiss the coach" {
  set_time_limit(2m)
  tab = in_the_coachs_leap()
  key = each("r", "b")
  tab.press(key)
  expect not has_coach(tab) and not is_coached(tab)
  if key == "b" { tab.click("Perform this act") }
  tab.press("space")
  wait_for_clock(tab, 40)
  expect not has_coach(tab) and whereabouts(tab) == "on the left platform"
}

test "C lets the coach finish its leap" {
  tab = in_the_coachs_leap()
  tab.press("c")
  expect whereabouts(tab) == "on cord 1" and score(tab)[0] == "1 of 9" and score(tab)[2] == "0"
  expect is_coached(tab) and not has_coach(tab) and tab.is_visible(coached_summary)
  expect summary(tab)[..3] == score(tab)
}

test "a crossing that the coach finishes earns nothing, and leaves the saved best alone" {
  set_time_limit(3m)
  tab = ready_for(:great_leap)
  saved = `{"by_act":{"great_leap":{"ticks":2640,"stars":2}}}`
  tab.store(:local, "bests", saved)
  while not tab.is_visible("Bravo!") {
    tab.press("g")
    wait_for_hand_back(tab)
  }

  [ribbons, time, falls, missed] = summary(tab) else panic("there's no summary")
  expect (ribbons, falls, missed) == ("4 of 4", "0", "0") and time < "22.0 s"
  expect tab.is_visible(coached_summary) and is_coached(tab) and tab.count(css(".earned")) == 0
  expect tab.is_visible("The coach’s part") and tab.count(css(".chart .coached")) >= 8
  expect tab.count(css(".chart .ride, .chart .leap")) == 0

  tab.click("Replay")
  expect becomes_true(5s, () => whereabouts(tab) == "leaping from the left platform")
  expect becomes_true(2s, () => score(tab)[0] == "1 of 4")

  tab.click("Try again")
  expect not is_coached(tab) and not has_coach(tab)
  tab.press("c")
  expect not tab.is_visible(coached_summary) and not tab.is_visible("The coach’s part")
  tab.press("b")
  expect tab.texts(css("#act-great_leap small")) == ["★★☆ Best 22.0 s"]
  tab.reload()
  expect tab.texts(css("#act-great_leap small")) == ["★★☆ Best 22.0 s"]
  expect tab.stored(:local, "bests") == saved
}

test "if she's taken back before the coach has moved, the crossing earns stars and a best" {
  set_time_limit(3m)
  tab = ready_for(:staircase)
  tab.press("g")
  wait_for_clock(tab, 3)
  tab.press("right")
  wait_for_clock(tab, 10)
  expect not has_coach(tab) and not is_coached(tab) and whereabouts(tab) == "on the left platform"

  tab.press("p")
  perform(tab, :staircase)
  expect tab.is_visible("Bravo!") and not tab.is_visible(coached_summary)
  expect tab.count(css(".earned")) == 3
  tab.press("b")
  expect tab.texts(css("#act-staircase small")) == ["★★★ Best 34.6 s"]
}

// She copies so many of There and Back's leaps.
fn on_the_round_trip(leaps: Int) -> BrowserTab {
  tab = ready_for(:round_trip)
  tab.press("space")
  copy_leaps(tab, Act.round_trip.course(), leaps)
  tab
}

test "after a fall with ribbon 8, G waits for the net, and the coach goes on to ribbon 9" {
  set_time_limit(3m)
  tab = on_the_round_trip(7)
  tab.key_down("left")
  wait_for_clock(tab, 305)
  tab.press("space")
  for tenths in 306..333 {
    wait_for_clock(tab, tenths)
    tab.press("g")
    expect not has_coach(tab)
  }

  wait_for_clock(tab, 334)
  expect whereabouts(tab) == "on the right platform" and score(tab)[0] == "8 of 14"
  tab.press("g")
  expect becomes_true(10s, () => whereabouts(tab) == "on cord 15")
  expect has_coach(tab)
  wait_for_hand_back(tab)
  expect score(tab)[0] == "9 of 14" and score(tab)[2] == "1" and tab.is_visible("Paused")
  expect whereabouts(tab).starts_with("on cord")
}

test "when she owes the turn, the coach hands her back on the right platform" {
  set_time_limit(3m)
  course = Act.round_trip.course()
  tab = on_the_round_trip(6)
  _ = take_off(tab, course, course.ribbons[6])
  wait_for_clock(tab, 281)
  tab.key_down("left")
  wait_for_clock(tab, 305)
  expect whereabouts(tab) == "on cord 14" and tab.texts(css(".ribbon.next.locked")) == ["8"]
  tab.press("g")
  wait_for_hand_back(tab)
  expect whereabouts(tab) == "on the right platform" and score(tab)[0] == "7 of 14"
  expect tab.texts(css(".ribbon.next:not(.locked)")) == ["8"] and tab.is_visible("Paused")
}
