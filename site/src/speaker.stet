// The page's sounds, made with Web Audio. They're behind a port so that a test can listen.
import browser

pub type Noise = slosh | plink(fullness: F64) | bell(call: Int) | peal

pub port Speaker {
  play(noise: Noise)
}

pub data WebSpeaker {}

pub WebSpeaker is Speaker {
  fn play(self, noise: Noise) {
    match noise {
      :slosh => for n in 0..9 { bubble(240.0 + F64(n * 137 % 400), delay: F64(n) * 0.025) }
      :plink(fullness) => bubble(480.0 + 600.0 * fullness)
      :bell(call) => ring(call)
      :peal => for n, note in [7, 5, 3, 0] { ring(note, delay: 0.3 + F64(n) * 0.2) }
    }
  }
}

// A browser allows sound only after a click or a key press, so this is made for the first sound.
var audio: AudioContext? = none

// A pentatonic scale, in hertz, so that bells that overlap never clash.
const scale = [392.0, 440.0, 493.9, 587.3, 659.3, 784.0, 880.0, 987.8]

fn ring(note: Int, delay: F64 = 0.0) {
  for (overtone, volume) in [(1.0, 0.14), (2.0, 0.05), (2.76, 0.03)] {
    pitch = scale[note % scale.size] * overtone
    tone(pitch, pitch, volume, 1.8 / overtone, delay)
  }
}

// A short note that slides upward sounds like a drop of water.
fn bubble(pitch: F64, delay: F64 = 0.0) { tone(pitch, pitch * 1.7, 0.05, 0.1, delay) }

fn tone(first_pitch: F64, last_pitch: F64, volume: F64, seconds: F64, delay: F64) {
  if @audio is none and window.supports("AudioContext") { @audio = AudioContext() }
  context = @audio else return
  start = context.current_time + delay
  wave = OscillatorNode(context)
  wave.frequency.set_value_at_time(first_pitch, start)
  wave.frequency.exponential_ramp_to_value_at_time(last_pitch, start + seconds)
  loudness = GainNode(context)
  loudness.gain.set_value_at_time(volume, start)
  loudness.gain.exponential_ramp_to_value_at_time(0.0005, start + seconds)
  wave.connect(loudness)
  loudness.connect(context.destination)
  wave.start(start)
  wave.stop(start + seconds)
}
