// A few soft, wooden notes.
import browser
import storage
import ./rules/fields { Field }

live muted = storage.slot("harvest-tower-muted", false)
pub live is_muted = @muted.value

// A browser allows sound only after a click or a key press, so this is made by the first move.
var audio: AudioContext? = none

pub type Cue = sown(Field) | cut | stacked(courses: Int) | steady | creak | fall | finish

pub fn toggle() { @muted.set(not @is_muted) }

pub fn wake() {
  if @audio is none and window.supports("AudioContext") { @audio = AudioContext() }
}

pub fn play(cue: Cue) {
  match cue {
    :sown(field) => pluck(5 + field, 0.15)
    :cut => for i in 0..4 { pluck(11 - 2 * i, 0.12, delay: 0.05 * F64(i)) }
    :stacked(courses) => pluck(courses / 3, 0.5)
    :steady => pluck(13, 1.2)
    :creak => for i in 0..6 { pluck(-3, 0.06, delay: 0.07 * F64(i)) }
    :fall => for i in 0..5 { pluck(1 - i, 0.3, delay: 0.13 * F64(i)) }
    :finish => for i, step in [0, 3, 5, 7, 8, 10, 12] { pluck(step, 4.0, delay: 0.4 * F64(i)) }
  }
}

// Steps are on a pentatonic scale from the G below middle C, so no two notes clash.
fn frequency(step: Int) -> F64 {
  semitones = 12 * step.floor_div(5) + [0, 2, 4, 7, 9][step.floor_mod(5)]
  196.0 * (F64(semitones) / 12.0).exp2()
}

fn pluck(step: Int, seconds: F64, delay: F64 = 0.0) {
  context = @audio else return
  if @is_muted { return }
  start = context.current_time + delay
  tone = OscillatorNode(context, frequency: frequency(step), type: :triangle)
  volume = GainNode(context, gain: 0)
  volume.gain.set_value_at_time(0, start)
  volume.gain.linear_ramp_to_value_at_time(0.1, start + 0.005)
  volume.gain.exponential_ramp_to_value_at_time(0.001, start + seconds)
  tone.connect(volume)
  volume.connect(context.destination)
  tone.start(start)
  tone.stop(start + seconds)
}
