// Small sounds for the needle, the scissors and a finished bear.
import browser
import storage

// This is the opening of Brahms's lullaby, as each note's frequency and the beat that it's on.
const lullaby = [(659.3, 0), (659.3, 1), (784.0, 2), (659.3, 5), (659.3, 6), (784.0, 8)]
const seconds_per_beat = 0.2

live muting = storage.slot("is_muted", false)
pub live is_muted = @muting.value

// A browser allows sound only after a click or a key press, so this is made for the first note.
var audio: AudioContext? = none

pub fn toggle() { @muting.set(not @is_muted) }

pub fn stitch(number: Int) {
  pluck(if number % 2 == 0 { 520.0 } else { 620.0 }, 0.035, 0.04)
}

pub fn snip() {
  pluck(2600.0, 0.06, 0.04)
  pluck(1700.0, 0.08, 0.06, delay: 0.06)
}

pub fn play_lullaby() {
  for (frequency, beat) in lullaby {
    pluck(frequency, 0.09, 1.4, delay: F64(beat) * seconds_per_beat)
  }
}

fn pluck(frequency: F64, loudness: F64, seconds: F64, delay: F64 = 0.0) {
  if @is_muted { return }
  if @audio is none and window.supports("AudioContext") { @audio = AudioContext() }

  context = @audio else return
  start = context.current_time + delay
  tone = OscillatorNode(context, frequency: frequency, type: :triangle)
  volume = GainNode(context)
  volume.gain.set_value_at_time(loudness, start)
  volume.gain.exponential_ramp_to_value_at_time(0.001, start + seconds)
  tone.connect(volume)
  volume.connect(context.destination)
  tone.start(start)
  tone.stop(start + seconds)
}
