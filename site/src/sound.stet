// The stall's sounds, which are all made from plain tones.
import browser
import storage
import ./flight { Knock }

// Each bottle rings on its own note of a pentatonic scale, so that any clatter is in tune.
const bottle_notes = [1047.0, 1175.0, 1319.0, 1568.0, 1760.0, 2093.0, 2349.0, 2637.0, 3136.0]

live saved_mute = storage.slot("muted", false)
pub live is_muted = @saved_mute.value

// A browser allows sound only after a click or a key press, so this is made for the first toss.
var audio: AudioContext? = none

pub fn toggle_mute() { @saved_mute.set(not @is_muted) }

pub fn wake() {
  if @is_muted { return }
  if @audio is none and window.supports("AudioContext") { @audio = AudioContext() }
}

pub fn knock(hit: Knock) {
  volume = min(hit.speed / 5000.0, 0.25)
  match hit.surface {
    :neck(bottle) => tone(bottle_notes[bottle], volume, 0.5)
    :body(bottle) => tone(bottle_notes[bottle] / 2.0, volume, 0.25)
    :ground => tone(170.0, volume * 1.5, 0.1)
    :wall(_) => tone(110.0, volume * 1.5, 0.14)
  }
}

pub fn chime() { tune([659.0, 988.0]) }
pub fn fanfare() { tune([523.0, 659.0, 784.0, 1047.0, 784.0, 1047.0, 1319.0]) }

fn tune(notes: [F64]) {
  for index, note in notes { tone(note, 0.13, 0.45, delay: 0.11 * F64(index)) }
}

fn tone(frequency: F64, volume: F64, seconds: F64, delay: F64 = 0.0) {
  if @is_muted { return }
  context = @audio else return
  start = context.current_time + delay
  oscillator = OscillatorNode(context, frequency: frequency, type: :triangle)
  fade = GainNode(context)
  fade.gain.set_value_at_time(volume, start)
  fade.gain.exponential_ramp_to_value_at_time(0.001, start + seconds)
  oscillator.connect(fade)
  fade.connect(context.destination)
  oscillator.start(start)
  oscillator.stop(start + seconds)
}
