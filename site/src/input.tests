import random
import test_tabs { BrowserTab, css, wait }
import ./helpers { score, start_act }

with test_tabs

fn steering(tab: BrowserTab) -> List<Text> { tab.texts(css(".lane-label.chosen")) }

test "she steers until the last of two keys for one way is released" {
  tab = start_act(:staircase)
  for key in ["right", "d"] { tab.key_down(key) }
  tab.key_up("d")
  expect steering(tab) == ["Right"]
  tab.key_up("right")
  expect steering(tab) == ["No steering"]
}

test "releasing Enter stops a button's steering, even if the focus has moved on" {
  tab = start_act(:staircase)
  tab.focus("Steer left")
  tab.key_down("enter")
  tab.press("tab")
  expect steering(tab) == ["Left"]
  tab.key_up("enter")
  expect steering(tab) == ["No steering"]
}

test "a click doesn't release a key, and a button that's held to the end isn't left stuck" {
  set_time_limit(2m)
  tab = start_act(:staircase)
  tab.key_down("left")
  tab.click("Steer left")
  expect steering(tab) == ["Left"]
  tab.key_up("left")

  tab.point_at("Steer right", 5.0, 5.0)
  tab.pointer_down()
  tab.press("c")
  tab.pointer_up()
  tab.press("r")
  expect steering(tab) == ["No steering"]
}

test "a key that's pressed with Ctrl, Alt or Meta isn't a control" {
  tab = start_act(:staircase)
  for keys in ["ctrl+right", "alt+up", "meta+d"] { tab.press(keys) }
  wait(1s)
  expect tab.is_visible("Ready?") and score(tab)[1] == "0.0 s"
}

table Key | lane: Str {
  left    | "Left"
  a       | "Left"
  right   | "Right"
  d       | "Right"
  enter   | "Left"
}

// A flip presses a key that's up, or releases one that's down.
type Step = flip(Key) | move_focus | pause | restart | go_away

// Opening a page is slow, so the test makes one long run in place of many short ones.
fn draw_steps(count: Int) -> List<Step> {
  var rng = random.new(1), kinds: List<Step> = [:move_focus, :pause, :restart, :go_away]
  for key in Key.all { kinds.extend([:flip(key), :flip(key)]) }
  List.filled_by(count, _ => kinds[rng.below(kinds.size)])
}

test "she always steers by the latest key that's still down" {
  set_time_limit(3m)
  tab = start_act(:staircase)
  var down = List<Key>()
  for step in draw_steps(400) {
    match step {
      :flip(key) if down.has(key) => {
        tab.key_up(key.name)
        down.retain(other => other != key)
      }
      :flip(key) => {
        if key == :enter { tab.focus("Steer left") }
        tab.key_down(key.name)
        down.push(key)
      }
      :move_focus => tab.focus("Let go")
      :pause => tab.press("p")
      :restart => tab.press("r")
      :go_away => {
        // The page can't hear a release from another window, so it mustn't wait for one.
        tab.hide()
        tab.show()
        expect steering(tab) == ["No steering"]
        for key in down { tab.key_up(key.name) }
        down.clear()
      }
    }

    expect steering(tab) == [down.last()?.lane else "No steering"]
  }
}
