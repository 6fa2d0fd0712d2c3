import ./acts { Act }
import ./promises

test "an opening lasts a tenth of a second or more" {
  expect is_fair(Span { from: 5, until: 17 }) and not is_fair(Span { from: 5, until: 16 })
}

test "taking the ribbon and then falling isn't progress" {
  course = Act.rows.course()
  flown = course.ribbons[0].flight
  expect makes_progress(flown, Acrobat(course.start), course)
  expect not makes_progress(Flight { ..flown, ending: :net }, Acrobat(course.start), course)
}

test "with every ribbon collected, only a landing on the goal is progress" {
  course = Act.great_leap.course()
  expect course.ribbons.map(it => makes_progress(it.flight, promises.cross(course), course))
    == [false, false, false, true]
}
