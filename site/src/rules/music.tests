import ./acrobat { Controls }
import ./course { Course }

test "each pendulum chimes once a swing, and all of them together end the cycle" {
  var acrobat = Acrobat(0), heard = List<Note>(), latest = List<Note>()
  for _ in 0..7200 {
    before = copy acrobat
    acrobat.step(Course { start: 0, ribbons: [], goal: :right }, Controls {})
    latest = notes_between(before, acrobat)
    heard.extend(latest)
  }

  expect heard.count(note => note.pitch == 21) == 30
    and heard.count(note => note.pitch == -12) == 16
  expect latest.size == 15 and notes_between(acrobat, Acrobat(0)).is_empty()
}
