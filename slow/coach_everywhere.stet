// Checks that the coach gets her on within a minute, from every hold at every tick, for each ribbon
// of every act and encore and for both platforms. The model gives the times, and the real coach is
// then tried against it. It takes several minutes on four cores, so the gate doesn't run it.
//
//     stet build slow/coach_everywhere.stet && tmp/coach_everywhere
import parallel
import random
import ../site/src/rules/acrobat { Controls }
import ../site/src/rules/acts { Act }
import ../site/src/rules/course { Course }
import ../site/src/rules/crossing { Crossing }
import ../site/src/rules/flight { Steer }
import ../site/src/rules/forecast { Forecast }
import ../site/src/rules/ribbon { Ribbon }
import ../site/src/rules/rig { Side, top_grip }
import ../site/src/rules/wave { cycle_ticks, shown_seconds, ticks_per_second }
import ./coach_model { Model, Task }
import ./flights { Leaps, hold_count, number_of }

const minute = 60 * ticks_per_second
const trials_per_task = 12

// Encores that start near each other share most of their ribbons.
fn all_ribbons() -> List<Ribbon> {
  courses = Act.all.map(act => act.course()) + List.filled_by(60, at => Act.encore.course(at))
  var ribbons = List<Ribbon>()
  for hung in courses.flat_map(course => course.ribbons) {
    is_known = ribbons.any(it => {
      it.spot == hung.spot and it.leap.from == hung.leap.from and it.stride() == hung.stride()
    })

    if not is_known { ribbons.push(hung) }
  }

  ribbons
}

// Plays as the page does, and returns the ticks until she's handed back.
fn leave_to_the_coach(edit crossing: Crossing) -> Int {
  handed = copy crossing.acrobat
  var forecast = Forecast(handed)
  crossing.hand_over()
  while crossing.coach is not none {
    crossing.play(Controls {}, edit forecast)
    if crossing.acrobat.falls > handed.falls { panic("the coach let her fall") }
    if crossing.acrobat.tick > handed.tick + minute { panic("the coach took over a minute") }
  }

  crossing.acrobat.tick - handed.tick
}

// She leaps about, mostly one way, without taking the course's ribbon or finishing it.
fn stray(take course: Course, seed: Int) -> Crossing {
  var rng = random.new(seed), crossing = Crossing(Frozen.of(course))
  if crossing.acrobat.owes_the_turn(crossing.course) { _ = leave_to_the_coach(edit crossing) }
  onward = if crossing.acrobat.has_turned { Steer.left } else { Steer.right }
  var leaps = rng.below(20)
  while leaps > 0 or crossing.is_finished() {
    for _ in 0..rng.below(2 * top_grip) { crossing.step(Controls { climb: :up }) }
    var leapt = copy crossing
    steer = if rng.below(4) == 0 { Steer.straight } else { onward }
    leapt.step(Controls { steer, lets_go: true })
    while leapt.acrobat.posture is not :holding { leapt.step(Controls { steer }) }
    if leapt.acrobat.ribbons == 0 and not leapt.is_finished() { crossing = leapt }
    leaps -= 1
  }

  crossing
}

// `exact` counts the trials in which the real coach took just the model's time.
data Finding { longest: Int, exact: Int }

fn examine(task: Task, ribbons: [Ribbon], leaps: [Leaps], seed: Int) -> Finding {
  model = Model(task, leaps)
  var longest = 0, exact = 0
  for hold in 0..hold_count {
    if not task.is_open_at(hold) { continue }
    for tick in 0..cycle_ticks { longest = max(longest, model.ticks_from(hold, tick)) }
  }

  hung: List<Ribbon> = if task.ribbon is some(i) { [ribbons[i]] } else { [] }
  goal = if task.mark == :platform(:left) { Side.left } else { Side.right }
  for trial in 0..trials_per_task {
    start = trial * cycle_ticks / trials_per_task
    var crossing = stray(Course { start, ribbons: hung, goal }, seed * trials_per_task + trial)
    expected = model.ticks_from(number_of(crossing.acrobat.hold), crossing.acrobat.tick)
    taken = leave_to_the_coach(edit crossing)
    if taken > expected { panic("the coach was slower than the model") }
    if taken == expected { exact += 1 }
  }

  Finding { longest, exact }
}

fn main() -> u8 {
  ribbons = all_ribbons()
  var tasks = Side.all.map(side => Task { mark: :platform(side), ribbon: none })
  for i, hung in ribbons {
    tasks.push(Task { mark: hung.leap.from, ribbon: i, forward: hung.stride().sign() })
  }

  leaps = flights.fly_all(ribbons)
  findings = parallel.filled_by(tasks.size, i => examine(tasks[i], ribbons, leaps, i))
  longest = findings.map(it => it.longest).max() else panic("there are no tasks")
  (exact, trials) = (findings.sum(it => it.exact), tasks.size * trials_per_task)
  Console.print(
    "For {ribbons.size} ribbons and two platforms, the longest is {shown_seconds(longest)} s."
  )
  Console.print(
    "The real coach took just the model's time in {exact} of {trials} trials, and less in the rest."
  )
  if longest <= minute { 0 } else { 1 }
}
