// The engine, the gravel and the odd beep, all made on the spot.
import browser
import random
import ../rules/car { Car, Surface }

// These are handles to the browser's nodes, which play for as long as `master` is turned up.
pub type Synth {
  context: AudioContext,
  master: GainNode,
  engine: OscillatorNode,
  muffler: BiquadFilterNode,
  crunch: GainNode,
}

pub fn Synth.new() -> Synth {
  context = AudioContext()
  master = GainNode(context, gain: 0.0)
  master.connect(context.destination)

  engine = OscillatorNode(context, frequency: 40.0, type: :sawtooth)
  muffler = BiquadFilterNode(context, q: 3.0, frequency: 250.0, type: :lowpass)
  chain([engine, muffler, GainNode(context, gain: 0.07), master])
  engine.start()

  hiss = AudioBufferSourceNode(context, buffer: white_noise(context), loop_value: true)
  crunch = GainNode(context, gain: 0.0)
  chain([
    hiss,
    BiquadFilterNode(context, q: 0.7, frequency: 900.0, type: :bandpass),
    crunch,
    master,
  ])
  hiss.start()
  Synth { context, master, engine, muffler, crunch }
}

fn chain(nodes: [AudioNode]) {
  for i in 1..nodes.size { nodes[i - 1].connect(nodes[i]) }
}

fn white_noise(context: AudioContext) -> AudioBuffer {
  var rng = random.new(1)
  samples = List.filled_by(44_100, _ => F32(2.0 * rng.float() - 1.0))
  buffer = context.create_buffer(1, samples.size, 44_100)
  buffer.copy_to_channel(samples, 0)
  buffer
}

fn Synth.glide(self, setting: AudioParam, to: F64) {
  setting.set_target_at_time(to, @context.current_time, 0.04)
}

pub fn Synth.set_audible(self, is_audible: Bool) {
  @glide(@master.gain, if is_audible { 1.0 } else { 0.0 })
}

// A browser may hold the sound back until it's asked again after a click.
pub fn Synth.wake(self) {
  _ = await @context.resume() catch _ { return }
}

pub fn Synth.follow(self, car: Car, is_pulling: Bool) {
  @glide(@engine.frequency, engine_note(car, is_pulling))
  @glide(@muffler.frequency, if is_pulling and car.seconds_stalled == 0.0 { 700.0 } else { 260.0 })
  loudness = roughness(car.surface) * (0.25 + 1.5 * min(car.slip().abs(), 0.6))
  @glide(@crunch.gain, loudness * min(car.speed / 25.0, 1.0))
}

// The note climbs through each gear, and drops back at the change. It's in hertz.
fn engine_note(car: Car, is_pulling: Bool) -> F64 {
  if car.seconds_stalled > 0.0 { return 18.0 }
  gears = car.speed / 10.5
  revs = if car.surface == :air { 1.2 } else { gears.floor_mod(1.0) }
  42.0 + 14.0 * gears.floor() + 58.0 * revs + if is_pulling { 14.0 } else { 0.0 }
}

table roughness(surface: Surface) -> F64 {
  :gravel => 0.14
  :grass  => 0.22
  :water  => 1.1
  :air    => 0.0
}

// A note that's struck, and dies away.
pub fn Synth.strike(self, frequency: F64, loudness: F64, seconds: F64) {
  now = @context.current_time
  tone = OscillatorNode(@context, frequency: frequency, type: :triangle)
  volume = GainNode(@context)
  volume.gain.set_value_at_time(loudness, now)
  volume.gain.exponential_ramp_to_value_at_time(0.001, now + seconds)
  chain([tone, volume, @master])
  tone.start(now)
  tone.stop(now + seconds)
}
