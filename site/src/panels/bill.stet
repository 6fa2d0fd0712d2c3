// The acts to choose from.
import ../rules/acts { Act }
import ../rules/honors { Star }
import ../saved
import ../show
import ../words

pub view Bill() {
  <nav aria-label="Acts">
    for act in Act.all {
      <button
        id="act-{act.name}"
        class="plain"
        aria-pressed={act == show.act}
        on.click={show.choose(act)}
      >
        <strong>{act.title}</strong>
        <span>{act.blurb}</span>
        <BestSoFar act={act}/>
      </button>
    }
  </nav>
}

view BestSoFar(act: Act) {
  live stars = saved.bests.of(act)?.stars else 0

  <small>
    if act == :encore {
      "Press again for another"
    } else {
      <b role="img" aria-label="{@stars} of {Star.all.size} stars">
        for i in 0..Star.all.size {
          if i < @stars { "★" } else { "☆" }
        }
      </b>
      if saved.bests.of(act) is some(best) { " Best {words.duration(best.ticks)}" }
    }
  </small>
}
