// The few instruments that the game has. Until `switch_on` is called, they're all silent.
import browser
import random

data Rig { context: AudioContext, master: GainNode, noise: AudioBuffer, surf: GainNode }

var rig: Rig? = none

// A browser allows sound only after a press, and may suspend it again at any time.
pub action switch_on() {
  overlap if running

  if @rig is none and window.supports("AudioContext") { @rig = new_rig() }
  current = @rig else return
  await current.context.resume() catch _ {}
}

fn new_rig() -> Rig {
  context = AudioContext()
  master = GainNode(context, gain: 0)
  master.connect(context.destination)

  var rng = random.new(1)
  noise = AudioBuffer(length: 88_200, sample_rate: 44_100)
  noise.copy_to_channel(List.filled_by(88_200, _ => F32(2.0 * rng.float() - 1.0)), 0)

  source = AudioBufferSourceNode(context, buffer: noise, loop_value: true)
  filter = BiquadFilterNode(context, frequency: 420, type: :lowpass)
  surf = GainNode(context, gain: 0)
  source.connect(filter)
  filter.connect(surf)
  surf.connect(master)
  source.start()
  Rig { context, master, noise, surf }
}

pub fn set_levels(volume: F64, surf: F64) {
  current = @rig else return
  current.master.gain.set_target_at_time(volume, current.context.current_time, 0.03)
  current.surf.gain.set_target_at_time(surf, current.context.current_time, 0.15)
}

// A struck note. `pitch` is in semitones above middle C, and it slides by `bend` as it dies away.
pub fn note(
  pitch: F64,
  volume: F64,
  length: F64,
  delay: F64 = 0.0,
  bend: F64 = 0.0,
  voice: OscillatorType = :sine,
) {
  current = @rig else return
  start = current.context.current_time + delay
  tone = OscillatorNode(current.context, type: voice)
  tone.frequency.set_value_at_time(frequency(pitch), start)
  tone.frequency.exponential_ramp_to_value_at_time(frequency(pitch + bend), start + length)
  tone.connect(envelope(current, volume, start, length))
  tone.start(start)
  tone.stop(start + length)
}

// A burst of noise around a frequency.
pub fn hiss(hertz: F64, volume: F64, length: F64) {
  current = @rig else return
  start = current.context.current_time
  source = AudioBufferSourceNode(current.context, buffer: current.noise)
  filter = BiquadFilterNode(current.context, frequency: hertz, type: :bandpass)
  source.connect(filter)
  filter.connect(envelope(current, volume, start, length))
  source.start(start)
  source.stop(start + length)
}

fn frequency(pitch: F64) -> F64 { 261.63 * (pitch / 12.0).exp2() }

fn envelope(current: Rig, volume: F64, start: F64, length: F64) -> GainNode {
  shape = GainNode(current.context, gain: 0)
  shape.gain.set_value_at_time(0, start)
  shape.gain.linear_ramp_to_value_at_time(volume, start + 0.012)
  shape.gain.exponential_ramp_to_value_at_time(0.001, start + length)
  shape.connect(current.master)
  shape
}
