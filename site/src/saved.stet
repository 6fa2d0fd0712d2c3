// What the browser keeps between visits.
import storage
import ./rules/acts { Act }
import ./rules/crossing { Crossing }
import ./rules/honors { Bests }

live slot = storage.slot("bests", Bests {})

pub live bests = @slot.value

pub fn keep_result(act: Act, crossing: Crossing) {
  latest = honors.result_of(act, crossing) else return
  @slot.change(kept => kept.add(act, latest))
}
