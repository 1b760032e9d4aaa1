// The page's sounds. Each move has a note of a pentatonic scale, so any of them go together.
import browser
import storage
import ./moves { Move }

table hertz(move: Move) -> F64 {
  :condor    => 440.0
  :puma      => 523.25
  :lightning => 587.33
  :twister   => 659.25
  :volcano   => 783.99
}

live muted = storage.slot("muted", false)
pub live is_muted = @muted.value

// A browser allows sound only after a click or a key press, so this is made for the first note.
var audio: AudioContext? = none

pub fn toggle() { @muted.set(not @is_muted) }

// Plays the moves' notes one after another.
pub fn play(moves: [Move]) {
  if @is_muted { return }
  if @audio is none and window.supports("AudioContext") { @audio = AudioContext() }
  context = @audio else return
  for i, move in moves {
    blow(context, hertz(move), context.current_time + 0.07 * F64(i))
  }
}

fn blow(context: AudioContext, frequency: F64, start: F64) {
  tone = OscillatorNode(context, frequency: frequency, type: :triangle)
  volume = GainNode(context, gain: 0.0)
  volume.gain.set_value_at_time(0.0, start)
  volume.gain.linear_ramp_to_value_at_time(0.08, start + 0.03)
  volume.gain.exponential_ramp_to_value_at_time(0.001, start + 0.45)
  tone.connect(volume)
  volume.connect(context.destination)
  tone.start(start)
  tone.stop(start + 0.45)
}
