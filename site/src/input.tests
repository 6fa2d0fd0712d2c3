import test_tabs { BrowserTab, css, wait }
import ./helpers { place_of, score, start_act }

with test_tabs

fn steering(tab: BrowserTab) -> List<Text> { tab.texts(css(".lane-label.chosen")) }

test "a leap that's paused in the air still lands, if its key is held throughout" {
  tab = start_act(:staircase)
  tab.key_down("right")
  wait(2s)
  tab.press("space")
  wait(100ms)
  for _ in 0..2 { tab.press("p") }
  wait(2s)
  expect tab.name_of(css(".moving")) == "Fifteen pendulums, with the acrobat on cord 1"
}

test "she steers until the last of two keys for one way is released" {
  tab = start_act(:staircase)
  for key in ["right", "d"] { tab.key_down(key) }
  tab.key_up("d")
  expect steering(tab) == ["Right"]
  tab.key_up("right")
  expect steering(tab) == ["No steering"]
}

test "releasing Enter stops a button's steering, even if the focus has moved on" {
  tab = start_act(:staircase)
  tab.focus("Steer left")
  tab.key_down("enter")
  tab.press("tab")
  expect steering(tab) == ["Left"]
  tab.key_up("enter")
  expect steering(tab) == ["No steering"]
}

table Key | lane: Str {
  left    | "Left"
  a       | "Left"
  right   | "Right"
  d       | "Right"
  enter   | "Left"
}

// A flip presses a key that's up, or releases one that's down.
type Step = flip(Key) | tab_onward | pause | restart
type Steps = List<Step> where it.size <= 12

test "she always steers by the latest key that's still down" (steps: Steps) {
  set_time_limit(3m)
  tab = start_act(:staircase)
  var down = List<Key>()
  for step in steps {
    match step {
      :flip(key) if down.has(key) => {
        tab.key_up(key.name)
        down.retain(other => other != key)
      }
      :flip(key) => {
        if key == :enter { tab.focus("Steer left") }
        tab.key_down(key.name)
        down.push(key)
      }
      :tab_onward => tab.press("tab")
      :pause => tab.press("p")
      :restart => tab.press("r")
    }

    expect steering(tab) == [down.last()?.lane else "No steering"]
  }
}
