// The commands that the top bar's buttons and their keys run.
import widgets/shortcuts
import ./show
import ./sound

pub table Command | label: Str                    | keys: shortcuts.Keys {
  coach           | "Show me"                     | "g"
  second_chances  | "Second chances"              | "t"
  pause           | "Pause"                       | "p"
  restart         | "Start again"                 | "r"
  end             | "End here, and see the chart" | "c"
  leave           | "Back to the acts"            | "b"
  slow            | "Slow motion"                 | "l"
  sound           | "Sound"                       | "m"
  help            | "How to play"                 | "h"
}

pub var is_help_open = false

pub live available: List<Command> = match show.mode {
  :rehearsing => [:slow, :sound, :help]
  :paused | :playing => [
    :coach, :second_chances, :pause, :restart, :end, :leave, :slow, :sound, :help,
  ]
  :reviewing => [:restart, :leave, :slow, :sound, :help]
}

pub fn with_keys(commands: [Command]) -> List<shortcuts.Command<Command>> {
  commands.map(id => shortcuts.Command { id, label: id.label, keys: id.keys })
}

// This is none for a command that isn't a switch.
pub fn is_on(command: Command) -> Bool? {
  match command {
    :coach => show.coach is not none
    :second_chances => show.gives_second_chances
    :pause => show.mode == :paused
    :slow => show.is_slow
    :sound => sound.is_on
    else => none
  }
}

// The coach can't be started while she's in the air or bouncing.
pub fn is_blocked(command: Command) -> Bool {
  command == :coach and show.attempt.acrobat.posture is not :holding and show.coach is none
}

pub fn run(command: Command) {
  // These neither change a crossing nor leave it. Nor does the sound's switch, but that's only
  // tested, since a proof can't follow the vars through the browser's audio.
  claim if command is :pause | :help | :slow | :second_chances {
    identical(show.attempt, old show.attempt)
      and (show.mode == :rehearsing) == (old show.mode == :rehearsing)
      and (show.mode == :reviewing) == (old show.mode == :reviewing)
  }

  // Handing her over or taking her back changes nothing else.
  claim if command == :coach { show.attempt.is_just_as(old show.attempt) }

  match command {
    :coach => show.toggle_coach()
    :second_chances => show.toggle_second_chances()
    :pause => if show.mode == :paused { show.resume() } else { show.pause() }
    :restart => show.start()
    :end => show.end_crossing()
    :leave => show.rehearse()
    :slow => show.toggle_slow_motion()
    :sound => sound.toggle()
    :help => {
      show.step_away()
      @is_help_open = true
    }
  }
}

pub fn close_help() {
  claim identical(show.attempt, old show.attempt) and show.mode == old show.mode

  @is_help_open = false
}
