// A few quiet sounds, which are made as they're needed.
import browser
import storage

// Each capital rings the next of these notes, so a good page climbs the scale.
const scale: List<F64> = [392.0, 440.0, 523.25, 587.33, 659.25, 783.99, 880.0, 1046.5]

live muted = storage.slot("cat-helps-write.muted", false)
pub live is_on = not @muted.value

// A browser allows sound only after a click or a key press, so this waits for the first move.
var audio: AudioContext? = none

pub fn wake() {
  if @is_on and @audio is none and window.supports("AudioContext") { @audio = AudioContext() }
}

pub fn toggle() { @muted.set(@is_on) }

pub fn scratch() {
  note(:triangle, 2400.0, 1500.0, seconds: 0.04, loudness: 0.025)
}

pub fn thump() { note(:sine, 170.0, 60.0, seconds: 0.16, loudness: 0.25) }

pub fn splat() { note(:triangle, 240.0, 70.0, seconds: 0.4, loudness: 0.22) }

pub fn chime(count: Int, delay: F64) {
  pitch = scale[count % scale.size]
  note(:sine, pitch, pitch, seconds: 1.4, loudness: 0.14, delay: delay)
  note(:sine, pitch * 3.0, pitch * 3.0, seconds: 0.5, loudness: 0.03, delay: delay)
}

fn note(shape: OscillatorType, from: F64, to: F64, seconds: F64, loudness: F64, delay: F64 = 0.0) {
  if not @is_on { return }
  Speaker.play(Note { shape, from, to, seconds, loudness, delay })
}

// The pitch slides between `from` and `to` as the note dies away.
pub data Note { shape: OscillatorType, from: F64, to: F64, seconds: F64, loudness: F64, delay: F64 }

// This is a port so that a test can listen.
pub port Speaker {
  play(note: Note)
}

pub data BrowserSpeaker {}

pub BrowserSpeaker is Speaker {
  fn play(self, played: Note) { sound_out(played) }
}

fn sound_out(played: Note) {
  Note { shape, from, to, seconds, loudness, delay } = played
  context = @audio else return
  start = context.current_time + delay
  tone = OscillatorNode(context, type: shape)
  tone.frequency.set_value_at_time(from, start)
  tone.frequency.exponential_ramp_to_value_at_time(to, start + seconds)
  volume = GainNode(context)
  volume.gain.set_value_at_time(loudness, start)
  volume.gain.exponential_ramp_to_value_at_time(0.001, start + seconds)
  tone.connect(volume)
  volume.connect(context.destination)
  tone.start(start)
  tone.stop(start + seconds)
}
