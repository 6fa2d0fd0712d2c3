import test_tabs { css, open_tab }
import ../helpers { number_in, place_of }
import ../rules/flight { Ending, Flier }

with test_tabs

// What becomes of her, if she's dropping with her feet at this point.
fn ending_at(feet: Point) -> Ending? {
  Flier { position: feet - Point { y: rig.acrobat_height }, velocity: Point { y: 100.0 } }.ending(0)
}

test "each platform is drawn just where she can land on it" {
  tab = open_tab("/")
  for side in Side.all {
    corner = place_of(tab, "#deck-{side.name}")
    width = number_in(tab, "#deck-{side.name} rect", "width")
    for x in [0.0, width] {
      expect ending_at(corner + Point { x }) == :caught(:platform(side))
      expect ending_at(corner + Point { x, y: -1.0 }) is none
    }

    for x in [-1.0, width + 1.0] { expect ending_at(corner + Point { x }) is none }
  }
}

test "the net is drawn at the height where it takes her" {
  outline = open_tab("/").attribute(css(".net"), "d") else panic("the net isn't a path")
  expect outline.starts_with("M28 745H1490")
  expect ending_at(Point { x: 200.0, y: 745.0 }) == :net
  expect ending_at(Point { x: 200.0, y: 744.0 }) is none
}
