// Every sound is made on the spot from oscillators.
import browser
import ./moves { Move }
import ./sound { Sound, Speakers }

// The moves make a pentatonic scale, so every routine is a tune, which helps to remember it.
table pitch(move: Move) -> F64 {
  :bow    => 262.0
  :left   => 294.0
  :right  => 330.0
  :spin   => 392.0
  :header => 440.0
}

var audio: AudioContext? = none

pub data Synth {}

pub Synth is Speakers {
  fn switch_on(self) {
    if synth.audio is none and window.supports("AudioContext") { synth.audio = AudioContext() }
    if synth.audio is some(context) { resume(context) }
  }

  fn play(self, sound: Sound) {
    context = synth.audio else return

    // A suspended context would save its sounds up, and play them all at once when it's resumed.
    if context.state != :running and not resume.running { return }
    match sound {
      :note(move) => chime(context, pitch(move))
      :bark => bark(context)
      :ta_da => {
        chime(context, 392.0)
        chime(context, 523.0, delay: 0.12)
      }
      :fanfare => for beat, frequency in [392.0, 523.0, 659.0, 784.0, 1047.0] {
        chime(context, frequency, delay: 0.11 * F64(beat))
      }
    }
  }
}

// If the browser refuses, the next click or key asks again.
action resume(context: AudioContext) {
  restart if running

  await context.resume() catch _ {}
}

// A bark is a buzz that leaps up and falls away, shaped by the two resonances of an "ar".
fn bark(context: AudioContext) {
  start = context.current_time
  voice = OscillatorNode(context, frequency: 220.0, type: :sawtooth)
  voice.frequency.set_value_at_time(220.0, start)
  voice.frequency.exponential_ramp_to_value_at_time(430.0, start + 0.05)
  voice.frequency.exponential_ramp_to_value_at_time(170.0, start + 0.26)
  volume = envelope(context, start, loudest: 1.0, seconds: 0.45)
  for resonance in [720.0, 1250.0] {
    throat = BiquadFilterNode(context, type: :bandpass, frequency: resonance, q: 3.5)
    voice.connect(throat)
    throat.connect(volume)
  }

  voice.start(start)
  voice.stop(start + 0.45)
}

fn chime(context: AudioContext, frequency: F64, delay: F64 = 0.0) {
  start = context.current_time + delay
  tone = OscillatorNode(context, frequency: frequency, type: :triangle)
  tone.connect(envelope(context, start, loudest: 0.12, seconds: 0.4))
  tone.start(start)
  tone.stop(start + 0.4)
}

// Swells quickly, holds for a moment and dies away, on its way to the speakers.
fn envelope(context: AudioContext, start: F64, loudest: F64 = 1.0, seconds: F64 = 1.0) -> GainNode {
  volume = GainNode(context, gain: 0.0)
  volume.gain.set_value_at_time(0.0, start)
  volume.gain.linear_ramp_to_value_at_time(loudest, start + 0.015)
  volume.gain.linear_ramp_to_value_at_time(0.6 * loudest, start + 0.35 * seconds)
  volume.gain.exponential_ramp_to_value_at_time(0.001, start + seconds)
  volume.connect(context.destination)
  volume
}
