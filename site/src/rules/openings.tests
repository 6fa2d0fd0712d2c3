import ./acts { Act }

test "ticks that follow each other make one span" {
  var spans = List<Span>()
  for tick in [3, 4, 5, 7] { add_tick(edit spans, tick) }
  expect spans == [Span { from: 3, until: 6 }, Span { from: 7, until: 8 }]
}

test "each leap of a rehearsal falls in an opening of the forecast" {
  course = Act.rows.course()
  for collected, ribbon in course.ribbons {
    leap = ribbon.leap
    ahead = Span { from: leap.tick - 100, until: leap.tick + 100 }
    expect forecast(course, collected, leap.from, leap.steer, ahead).any(it => it.has(leap.tick))
  }
}

test "there's no opening for a ribbon that's out of reach" {
  ahead = Span { from: 0, until: 600 }
  expect forecast(Act.rows.course(), 5, :rope(1, 0), :right, ahead).is_empty()
}

test "taking the ribbon and then falling isn't progress" {
  course = Act.rows.course()
  flown = course.ribbons[0].flight
  expect makes_progress(flown, course, 0)
  expect not makes_progress(Flight { ..flown, ending: :net }, course, 0)
}

test "with every ribbon collected, only a landing on the goal is progress" {
  course = Act.great_leap.course()
  expect course.ribbons.map(it => makes_progress(it.flight, course, 4))
    == [false, false, false, true]
}
