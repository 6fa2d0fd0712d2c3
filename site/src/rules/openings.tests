import ./acts { Act }
import ./promises

test "ticks that follow each other make one span" {
  var spans = List<Span>()
  for tick in [3, 4, 5, 7] { add_tick(edit spans, tick) }
  expect spans == [Span { from: 3, until: 6 }, Span { from: 7, until: 8 }]
}

test "spans that overlap or touch are joined, in whatever order they come" {
  spans = [(9, 12), (0, 5), (1, 2), (5, 8), (9, 10)].map(((from, until)) => Span { from, until })
  expect join(spans) == [Span { from: 0, until: 8 }, Span { from: 9, until: 12 }]
  expect join([]).is_empty()
}

test "an opening lasts a tenth of a second or more" {
  expect Span { from: 5, until: 17 }.is_fair() and not Span { from: 5, until: 16 }.is_fair()
}

test "taking the ribbon and then falling isn't progress" {
  course = Act.rows.course()
  flown = course.ribbons[0].flight
  expect makes_progress(flown, Acrobat(course.start), course)
  expect not makes_progress(Flight { ..flown, ending: :net }, Acrobat(course.start), course)
}

test "with every ribbon collected, only a landing on the goal is progress" {
  course = Act.great_leap.course()
  expect course.ribbons.map(it => makes_progress(it.flight, promises.cross(course), course))
    == [false, false, false, true]
}
