// The acts to choose from.
import ../rules/acts { Act }
import ../show

pub view Bill() {
  <nav aria-label="Acts">
    for act in Act.all {
      <button
        id="act-{act.name}"
        class="plain"
        aria-pressed={act == show.act}
        on.click={show.choose(act)}
      >
        <strong>{act.title}</strong>
        <span>{act.blurb}</span>
      </button>
    }
  </nav>
}
