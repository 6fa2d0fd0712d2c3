import ./acts { Act }

test "ticks that follow each other make one span" {
  var spans = List<Span>()
  for tick in [3, 4, 5, 7] { add_tick(edit spans, tick) }
  expect spans == [Span { from: 3, until: 6 }, Span { from: 7, until: 8 }]
}

test "taking the ribbon and then falling isn't progress" {
  course = Act.rows.course()
  flown = course.ribbons[0].flight
  expect makes_progress(flown, course, 0)
  expect not makes_progress(Flight { ..flown, ending: :net }, course, 0)
}

test "with every ribbon collected, only a landing on the goal is progress" {
  course = Act.great_leap.course()
  expect course.ribbons.map(it => makes_progress(it.flight, course, 4))
    == [false, false, false, true]
}
