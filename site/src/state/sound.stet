import browser
import ../world/commotion { Noise }

pub var is_on = true

var audio: AudioContext? = none

// A tone that slides from one pitch to another as it dies away.
data Slide { wave: OscillatorType, from: F64, to: F64, seconds: F64, volume: F64 }

fn slides(noise: Noise) -> List<Slide> {
  match noise {
    :slap => [
      Slide { wave: :sine, from: 190.0, to: 50.0, seconds: 0.25, volume: 0.4 },
      Slide { wave: :sawtooth, from: 1500.0, to: 120.0, seconds: 0.05, volume: 0.12 },
    ]
    :squeak => [Slide { wave: :triangle, from: 1100.0, to: 2100.0, seconds: 0.3, volume: 0.14 }]
    :bloop => [Slide { wave: :sine, from: 130.0, to: 900.0, seconds: 0.5, volume: 0.35 }]
    :snap => [Slide { wave: :triangle, from: 700.0, to: 160.0, seconds: 0.12, volume: 0.25 }]
  }
}

pub fn toggle() { @is_on = not @is_on }

// Some browsers allow sound only if it was set up during a click.
pub fn prepare() {
  if @audio is none and window.supports("AudioContext") { @audio = AudioContext() }
}

pub fn play(noise: Noise) {
  if not @is_on { return }
  context = @audio else return
  for slide in slides(noise) { play_slide(context, slide) }
}

fn play_slide(context: AudioContext, slide: Slide) {
  (start, end) = (context.current_time, context.current_time + slide.seconds)
  tone = OscillatorNode(context, type: slide.wave)
  tone.frequency.set_value_at_time(slide.from, start)
  tone.frequency.exponential_ramp_to_value_at_time(slide.to, end)
  volume = GainNode(context)
  volume.gain.set_value_at_time(slide.volume, start)
  volume.gain.exponential_ramp_to_value_at_time(0.001, end)
  tone.connect(volume)
  volume.connect(context.destination)
  tone.start(start)
  tone.stop(end)
}
