import test_tabs { css, wait }
import ../helpers { place_of, start_act }

with test_tabs

test "the view from above shows the line-up as a straight line" {
  tab = start_act(:round_trip)
  expect tab.is_visible("In line") and tab.count(css(".overhead path")) == 1
  for cord in 1..=15 {
    expect place_of(tab, ".overhead circle:nth-of-type({cord})").y == 10.0
  }
}

test "half a cycle on, it shows two rows" {
  tab = start_act(:great_leap)
  tab.press("space")
  wait(2030ms)
  expect tab.is_visible("Two rows") and tab.is_visible("Next line-up in 30 s")
  expect tab.count(css(".overhead path")) == 2 and tab.count(css(".strand")) == 2
  for cord in 1..=15 {
    y = place_of(tab, ".overhead circle:nth-of-type({cord})").y
    expect y.is_near(if cord % 2 == 1 { 10.0 } else { 110.0 }, 0.5)
  }
}
