// The shop's noises, each made from a few short tones.
import browser
import storage
import ./rules/grocer { Move }
import ./rules/shop { Event }

live muted = storage.slot("never-the-top-orange.muted", false)
pub live is_muted = @muted.value

// A browser allows sound only after a click or a key press, so this is made for the first tone.
var audio: AudioContext? = none

pub fn toggle() { @muted.set(not @is_muted) }

// A tone that slides from one pitch to another as it dies away. Times are in seconds.
fn tone(from: F64, to: F64, length: F64, delay: F64 = 0.0, loudness: F64 = 0.14) {
  if @is_muted { return }
  if @audio is none and window.supports("AudioContext") { @audio = AudioContext() }
  context = @audio else return
  start = context.current_time + delay
  source = OscillatorNode(context, type: :triangle)
  source.frequency.set_value_at_time(from, start)
  source.frequency.exponential_ramp_to_value_at_time(to, start + length)
  volume = GainNode(context)
  volume.gain.set_value_at_time(loudness, start)
  volume.gain.exponential_ramp_to_value_at_time(0.001, start + length)
  source.connect(volume)
  volume.connect(context.destination)
  source.start(start)
  source.stop(start + length)
}

fn chime(pitches: [F64], apart: F64, length: F64) {
  for index, pitch in pitches {
    tone(pitch, pitch, length, delay: F64(index) * apart, loudness: 0.08)
  }
}

fn thuds(count: Int, delay: F64) {
  for thud in 0..count {
    pitch = 120.0 + F64(thud * 37 % 70)
    tone(pitch, 50.0, 0.16, delay: delay + F64(thud) * 0.09, loudness: 0.3)
  }
}

pub fn opening() { chime([784.0, 1047.0], 0.14, 0.7) }

pub fn refusal() { tone(160.0, 130.0, 0.15) }

pub fn putting_back() { tone(450.0, 300.0, 0.08) }

// Stacking climbs the scale with the layer.
pub fn of_move(move: Move, layer: Int) {
  pitch = [262.0, 294.0, 330.0, 392.0, 440.0, 523.0][layer]
  match move {
    :stack => tone(pitch * 1.3, pitch, 0.12, loudness: 0.22)
    :plug => tone(pitch, pitch * 2.0, 0.14, loudness: 0.22)
    :wedge | :unwedge => tone(900.0, 500.0, 0.05)
    :lift => tone(300.0, 450.0, 0.08)
    :bin => tone(240.0, 70.0, 0.22, loudness: 0.22)
  }
}

pub fn of_event(event: Event) {
  match event {
    :delivery(_) => thuds(2, 0.0)
    :unpaid_delivery => thuds(1, 0.0)
    :theft => tone(380.0, 1100.0, 0.13)
    :sale(_, _) => chime([1568.0, 2093.0], 0.07, 0.3)
    :disgust(_) => tone(230.0, 120.0, 0.45)
    :collapse(avalanche) => thuds(min(avalanche.fallen.size + 2, 16), 0.15)
    :closing_bell => chime([1047.0, 784.0, 659.0, 523.0], 0.22, 1.0)
  }
}
