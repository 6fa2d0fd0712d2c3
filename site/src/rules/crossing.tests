import ./acts { Act }
import ./autopilot
import ./flight { Steer }

fn begin(act: Act) -> Crossing { Crossing(Frozen.of(act.course())) }

fn performed(act: Act) -> Crossing {
  var crossing = begin(act)
  while not crossing.is_finished() {
    crossing.step(autopilot.controls_for(crossing.acrobat, crossing.course))
  }

  crossing
}

test "the record of a rehearsal has its leaps, with a ribbon in each" {
  crossing = performed(:rows)
  expect crossing.jumps == crossing.course.ribbons.map(ribbon => Jump {
    from: ribbon.leap.from,
    ending: :caught(ribbon.landing),
    span: Span { from: ribbon.leap.tick, until: ribbon.landing_tick() },
  })

  for i, jump in crossing.jumps { expect jump.span.has(crossing.ribbon_ticks[i]) }
}

// This tries the leap with a player's controls, and so shares nothing with openings.stet.
fn would_succeed(take acrobat: Acrobat, course: Course, steer: Steer) -> Bool {
  if acrobat.posture is not :holding { return false }
  had = acrobat.ribbons
  acrobat.step(course, Controls { steer, lets_go: true })
  while acrobat.posture is :flying(_) { acrobat.step(course, Controls { steer }) }
  acrobat.ribbons > had and acrobat.posture is :holding
}

test "the missed openings are the times when letting go would have worked, but she held on" {
  crossing = performed(each(Act.staircase, Act.great_leap))
  var expected = List<Span>(), run = 0
  for tick in crossing.course.start..crossing.acrobat.tick {
    then = crossing.replay(tick)
    if Steer.all.any(steer => would_succeed(then, crossing.course, steer)) {
      run += 1
      continue
    }

    if run >= 12 and then.posture is :holding {
      expected.push(Span { from: tick - run, until: tick })
    }

    run = 0
  }

  expect crossing.missed_openings() == expected and not expected.is_empty()
}

const staircase = Act.staircase.course()

test "a replay shows what happened, and no play loses a ribbon" (moves: List<(Controls, u8)>) {
  set_time_limit(2m)
  var crossing = Crossing(Frozen.of(staircase)), seen = List<Acrobat>()
  for (controls, ticks) in moves[..min(moves.size, 8)] {
    for _ in 0..ticks {
      seen.push(crossing.acrobat)
      crossing.step(controls)
    }
  }

  crossing.settle()
  for then in seen {
    expect crossing.replay(then.tick) == then and then.ribbons <= crossing.acrobat.ribbons
  }

  expect crossing.jumps.count(jump => jump.ending == :net) == crossing.acrobat.falls
}
