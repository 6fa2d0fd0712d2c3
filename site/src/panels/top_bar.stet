import icons { Icon }
import ../commands { Command }
import ../show
import ../words

pub view TopBar() {
  <header>
    <p class="act">
      <small>
        if show.mode == :rehearsing { "Now rehearsing" } else { "Your act" }
      </small>
      <strong>{show.act.title}</strong>
    </p>
    <dl class="score">
      <div><dt>"Ribbons"</dt><dd>"{show.performer.ribbons} of {show.course.ribbons.size}"</dd></div>
      <div><dt>"Time"</dt><dd>{words.duration(show.performer.tick - show.course.start)}</dd></div>
      <div><dt>"Falls"</dt><dd>"{show.performer.falls}"</dd></div>
    </dl>
    if show.mode != :rehearsing and show.attempt.is_coached { <p class="coached">"Coached"</p> }
    <div class="commands">
      for command in commands.available { <CommandButton command={command}/> }
    </div>
  </header>
}

view CommandButton(command: Command) {
  <button
    class="ghost"
    class.icon={command != :coach}
    aria-label={command.label}
    aria-pressed={commands.is_on(command)}
    aria-disabled={commands.is_blocked(command)}
    data-tip={command.label}
    data-tip-keys={command.keys.upper_ascii()}
    on.click={commands.run(command)}
  >
    match command {
      :coach => "{command.label}"
      :second_chances => <Icon name={icons.rewind}/>
      :pause => <Icon name={icons.pause}/>
      :restart => <Icon name={icons.rotate_ccw}/>
      :end => <Icon name={icons.chart_spline}/>
      :leave => <Icon name={icons.tent}/>
      :slow => <Icon name={icons.snail}/>
      :sound => <Icon name={icons.music}/>
      :help => <Icon name={icons.circle_question_mark}/>
    }
  </button>
}
