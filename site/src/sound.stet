import browser
import ./rules/music { Note }

pub var is_on = false

// A browser only allows sound after a click or a key press, so this is made when it's switched on.
var audio: AudioContext? = none

pub fn toggle() {
  @is_on = not @is_on
  if @audio is none and window.supports("AudioContext") { @audio = AudioContext() }
}

pub fn play(note: Note) {
  if not @is_on { return }
  context = @audio else return
  start = context.current_time + note.delay
  end = start + 1.2

  // The short rise keeps a note from clicking.
  envelope = GainNode(context, gain: 0.0)
  envelope.gain.set_value_at_time(0.0, start)
  envelope.gain.linear_ramp_to_value_at_time(note.volume, start + 0.008)
  envelope.gain.exponential_ramp_to_value_at_time(0.0005, end)
  envelope.connect(context.destination)

  tone = OscillatorNode(context, frequency: note.frequency(), type: :triangle)
  tone.connect(envelope)
  tone.start(start)
  tone.stop(end)
}
