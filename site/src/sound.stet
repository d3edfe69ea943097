// Plays notes, with a sound like a wooden drum's.
import browser
import storage
import ./tune { Note }

// A choice that can't be saved lasts for the visit. A notice of that would cover the reel's
// buttons.
live muted = storage.slot("muted", false, shows_notice: false)
pub live is_on = not @muted.value

// A browser allows sound only after a click or a key press, so this is made when a trip starts.
var audio: AudioContext? = none

pub fn wake() {
  if @audio is none and window.supports("AudioContext") { @audio = AudioContext() }
}

pub fn toggle() { @muted.set(@is_on) }

pub fn play(note: Note) {
  if @is_on { Speaker.ring(note) }
}

// A test listens in its place.
pub port Speaker {
  ring(note: Note)
}

pub data BrowserSpeaker {}

pub BrowserSpeaker is Speaker {
  fn ring(self, note: Note) { strike_drum(note) }
}

fn strike_drum(note: Note) {
  context = @audio else return
  start = context.current_time + note.delay.float_seconds()
  frequency = 261.63 * (F64(note.semitones) / 12.0).exp2()
  tone = OscillatorNode(context, frequency: frequency, type: :triangle)
  volume = GainNode(context, gain: 0)
  volume.gain.set_value_at_time(0, start)
  volume.gain.linear_ramp_to_value_at_time(note.loudness, start + 0.005)
  volume.gain.exponential_ramp_to_value_at_time(0.0005, start + 0.45)
  tone.connect(volume)
  volume.connect(context.destination)
  tone.start(start)
  tone.stop(start + 0.45)
}
