import ../show
import ../words

pub view TopBar() {
  <header>
    <p class="act">
      <small>
        if show.mode == :rehearsing { "Now rehearsing" } else { "Your act" }
      </small>
      <strong>{show.act.title}</strong>
    </p>
    <dl class="score">
      <div><dt>"Ribbons"</dt><dd>"{show.performer.ribbons} of {show.course.ribbons.size}"</dd></div>
      <div><dt>"Time"</dt><dd>{words.duration(show.performer.tick - show.course.start)}</dd></div>
      <div><dt>"Falls"</dt><dd>"{show.performer.falls}"</dd></div>
    </dl>
  </header>
}
