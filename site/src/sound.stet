// Small chimes of glass and brass.
import browser
import ./balance { Tilt }
import ./game

// The notes of maqam Hijaz on D, in hertz.
const scale = [293.66, 311.13, 369.99, 392.0, 440.0, 466.16, 523.25, 587.33]

// A browser allows sound only after a click or a key press, so this is made for the first note.
var audio: AudioContext? = none

fn ring(frequency: F64, seconds: F64, delay: F64 = 0.0) {
  if not game.has_sound { return }
  if @audio is none and window.supports("AudioContext") { @audio = AudioContext() }
  context = @audio else return
  start = context.current_time + delay
  tone = OscillatorNode(context, frequency: frequency, type: :triangle)
  volume = GainNode(context)
  volume.gain.set_value_at_time(0.08, start)
  volume.gain.exponential_ramp_to_value_at_time(0.0005, start + seconds)
  tone.connect(volume)
  volume.connect(context.destination)
  tone.start(start)
  tone.stop(start + seconds)
}

// A longer strip rings lower. Only its length counts, so the ear can't find the false letter.
pub fn clink(word: Str) { ring(scale[max(scale.size - word.size, 0)] * 4.0, 0.25) }

pub fn swing(tilt: Tilt) {
  ring(scale[4], 0.8)
  ring(if tilt == :level { scale[4] } else { scale[0] }, 1.6, delay: 0.25)
}

// The tune climbs one note further for each pane, and reaches the octave with the last.
pub fn kindle(panes: Int) {
  for i, note in scale[..panes + 1] { ring(note, 2.0, delay: F64(i) * 0.17) }
}
