import test_tabs { BrowserTab, css, wait }
import ./helpers { is_on, ready_for, score, summary, wait_for_clock }

with test_tabs

type Interruption = pause | help | help_then_escape | slow_motion | sound | leave_the_tab

fn interrupt(tab: BrowserTab, how: Interruption) {
  match how {
    :pause => tab.press("p")
    :help | :help_then_escape => tab.press("h")
    :slow_motion => tab.press("l")
    :sound => tab.press("m")
    :leave_the_tab => tab.hide()
  }
}

fn carry_on(tab: BrowserTab, how: Interruption) {
  match how {
    :pause => {}
    :help => tab.click("Got it")
    :help_then_escape => tab.press("escape")
    :slow_motion => tab.press("l")
    :sound => tab.press("m")
    :leave_the_tab => tab.show()
  }

  if how is not :slow_motion | :sound { tab.press("p") }
}

// The count, what she wears and what's left in the air all have to agree.
fn expect_ribbons(tab: BrowserTab, count: Int) {
  expect score(tab)[0] == "{count} of 9" and tab.count(css(".streamer")) == count
  expect tab.texts(css(".ribbon.next")) == ["{count + 1}"]
}

// She flies through the first ribbon, and then turns back toward the net.
fn take_a_ribbon_and_fall() -> BrowserTab {
  tab = ready_for(:staircase)
  tab.key_down("right")
  tab.press("space")
  wait_for_clock(tab, 5)
  tab.key_down("left")
  wait_for_clock(tab, 8)
  for key in ["left", "right"] { tab.key_up(key) }
  tab
}

// Tenths of a second into that crossing, and where she is then.
const moments: List<(Int, Text)> = [
  (9, "leaping from the left platform"),
  (25, "bouncing back from the net"),
  (40, "on the left platform"),
]

test "no interruption loses a ribbon, in the air, in the net or back on her hold" {
  set_time_limit(2m)
  tab = take_a_ribbon_and_fall()
  for (tenths, whereabouts) in moments {
    wait_for_clock(tab, tenths)
    for how in Interruption.all {
      interrupt(tab, how)
      expect_ribbons(tab, 1)
      carry_on(tab, how)
      expect_ribbons(tab, 1)
    }

    expect tab.attribute(css(".moving"), "aria-label")
      == "Fifteen pendulums, with the acrobat {whereabouts}"
  }

  expect score(tab) == ["1 of 9", "4.0 s", "1"]
}

test "nor does ending the crossing there, or replaying it" {
  set_time_limit(2m)
  tab = take_a_ribbon_and_fall()
  wait_for_clock(tab, moments[each(0..3)].0)
  tab.press("c")
  expect_ribbons(tab, 1)
  ended = score(tab)
  expect ended[2] == "1" and summary(tab)[..3] == ended

  tab.click("Replay")
  expect_ribbons(tab, 0)
  wait_for_clock(tab, 8)
  while is_on(tab, "Replay") {
    expect_ribbons(tab, 1)
    wait(200ms)
  }

  expect score(tab) == ended and summary(tab)[..3] == ended
}
