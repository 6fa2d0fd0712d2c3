// The landing on the right platform that There and Back asks for.
import ./acrobat { Acrobat, Controls }
import ./acts { Act }
import ./course { Course }
import ./flight { Steer }
import ./helpers { after_leaps, clock, copying, leap, wait_until }
import ./wave

test "the landing at the turn still counts after a fall" {
  course = Act.round_trip.course()
  var acrobat = copying(course, 290 * 12).acrobat
  leap(edit acrobat, course, :right)
  expect acrobat.posture is :bouncing and acrobat.has_turned
  wait_until(edit acrobat, course)
  expect acrobat.hold == :platform(:right) and clock(acrobat.tick, course) == "31.8"
  expect acrobat.ribbons == 7 and acrobat.falls == 1

  wait_until(edit acrobat, course, 325 * 12)
  leap(edit acrobat, course, :left)
  expect acrobat.ribbons == 8 and acrobat.hold.station() == 15
}

// She waits for the first leap that ends safely and as it's wanted to, and makes it.
fn leap_so_that(edit acrobat: Acrobat, course: Course, is_wanted: fn(Acrobat) -> Bool) {
  for _ in 0..wave.cycle_ticks {
    for steer in Steer.all {
      var landed = copy acrobat
      leap(edit landed, course, steer)
      if landed.posture is :holding and is_wanted(landed) {
        acrobat = landed
        return
      }
    }

    acrobat.step(course, Controls {})
  }

  panic("there's no such leap")
}

test "a visit to the right platform with six ribbons doesn't count as the turn" {
  set_time_limit(2m)
  course = Act.round_trip.course()
  var acrobat = after_leaps(course, 6).acrobat
  for station in [15, 16, 15, 14] {
    leap_so_that(edit acrobat, course, it => it.hold.station() == station and it.ribbons == 6)
  }

  for _ in 0..90 { acrobat.step(course, Controls { climb: :up }) }
  leap_so_that(edit acrobat, course, it => it.hold is :rope(_, _) and it.ribbons == 7)
  expect acrobat.owes_the_turn(course)
  leap_so_that(edit acrobat, course, it => it.hold == :platform(:right))
  expect acrobat.ribbons == 7 and not acrobat.owes_the_turn(course)
}
