// The wind, the thumps and the squawks, all made on the spot.
import browser
import random
import ./rules/landing { Landing }
import ./sound { Speakers }

pub data Synthesizer {}

pub Synthesizer is Speakers {
  fn wake(self) { wake() }
  fn set_muted(self, is_muted: Bool) { set_muted(is_muted) }
  fn blow(self, speed: F64) { blow(speed) }
  fn play(self, landing: Landing) { play(landing) }
}

// Every sound goes out through `master`, where it can be muted.
data Rig {
  context: AudioContext,
  master: GainNode,
  hiss: AudioBuffer,
  wind: GainNode,
  wind_tone: BiquadFilterNode,
}

var rig: Rig? = none
var master_volume = 1.0

fn wake() {
  if @rig is not none or not window.supports("AudioContext") { return }
  context = AudioContext()
  master = GainNode(context, gain: @master_volume)
  hiss = make_hiss()
  source = AudioBufferSourceNode(context, buffer: hiss, loop_value: true)
  wind_tone = BiquadFilterNode(context, type: :bandpass)
  wind = GainNode(context, gain: 0)
  source.connect(wind_tone)
  wind_tone.connect(wind)
  wind.connect(master)
  master.connect(context.destination)
  source.start()
  @rig = Rig { context, master, hiss, wind, wind_tone }
}

fn set_muted(is_muted: Bool) {
  @master_volume = if is_muted { 0.0 } else { 1.0 }
  Rig { context, master, .. } = @rig else return
  master.gain.set_target_at_time(@master_volume, context.current_time, 0.02)
}

fn make_hiss() -> AudioBuffer {
  var rng = random.new(1)
  hiss = AudioBuffer(length: 44100, sample_rate: 22050)
  samples = List.filled_by(hiss.length, _ => F32(rng.float() * 2.0 - 1.0))
  hiss.copy_to_channel(Float32Array(samples), 0)
  hiss
}

fn blow(speed: F64) {
  Rig { context, wind, wind_tone, .. } = @rig else return
  wind.gain.set_target_at_time(0.0009 * speed * speed, context.current_time, 0.1)
  wind_tone.frequency.set_target_at_time(150.0 + 55.0 * speed, context.current_time, 0.1)
}

fn play(landing: Landing) {
  ready = @rig else return
  match landing.outcome {
    :perfect => ready.chime([523.0, 659.0, 784.0, 1047.0])
    :gentle => ready.chime([523.0, 659.0, 784.0])
    :squeezed => ready.chime([523.0, 659.0])
    :firm | :slipped => ready.thump(300.0, 0.25)
    :crashed => ready.thump(500.0, 0.7)
    :splashed => ready.thump(2200.0, 0.9)
    :stalled => ready.squawk(0.0, 520.0)
  }

  for bird in 0..min(landing.bumped + landing.flown, 14) {
    ready.squawk(0.11 * F64(bird), 560.0 + F64(Random.below(380)))
  }
}

fn Rig.chime(self, notes: [F64]) {
  for index, frequency in notes {
    tone = OscillatorNode(@context, frequency: frequency, type: :triangle)
    @fade_out(tone, 3000.0, volume: 0.16, delay: 0.09 * F64(index), seconds: 0.9)
  }
}

fn Rig.thump(self, brightness: F64, seconds: F64) {
  @fade_out(
    AudioBufferSourceNode(@context, buffer: @hiss),
    brightness,
    volume: 0.7,
    seconds: seconds,
  )
}

// A fast warble in the pitch gives a macaw's voice its rasp.
fn Rig.squawk(self, delay: F64, pitch: F64) {
  voice = OscillatorNode(@context, type: :sawtooth)
  warble = List.filled_by(48, i => pitch * (1.0 - 0.005 * F64(i) + 0.45 * F64(i % 2)))
  voice.frequency.set_value_curve_at_time(warble, @context.current_time + delay, 0.4)
  @fade_out(voice, 2600.0, volume: 0.1, delay: delay, seconds: 0.4)
}

// Plays a source as it dies away. `brightness` is the highest pitch that's let through.
fn Rig.fade_out(
  self,
  source: AudioScheduledSourceNode,
  brightness: F64,
  volume: F64 = 1.0,
  delay: F64 = 0.0,
  seconds: F64 = 1.0,
) {
  start = @context.current_time + delay
  muffler = BiquadFilterNode(@context, frequency: brightness)
  fader = GainNode(@context)
  fader.gain.set_value_at_time(volume, start)
  fader.gain.exponential_ramp_to_value_at_time(0.002, start + seconds)
  source.connect(muffler)
  muffler.connect(fader)
  fader.connect(@master)
  source.start(start)
  source.stop(start + seconds)
}
