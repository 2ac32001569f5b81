// Plays the synthesizer's steps end to end through Web Audio, in a small school hall.
import browser
import random
import ../rules/morning { Step }
import ../rules/plan { Plan }
import ./synth { Synth }
import ./voice { Samples }

pub port Speaker {
  // Gets ready to play. A browser only allows that in a click or a key press.
  wake()

  // Whether it's still getting ready, and so would lose whatever it was given.
  is_waking() -> Bool

  // How long a sound takes to reach the ear.
  latency_ms() -> Size

  // Plays a step, so that it's heard after this long. If it joins on, that's as the last one ends.
  play(plan: Plan, step: Step, delay_ms: Int, joins_on: Bool)

  // Drops whatever hasn't been heard yet.
  hush()
}

// The sound card's clock and the screen's may drift this many seconds apart.
const tolerance = 0.06

// Wireless headphones can be slow to wake. After this long, the browser is taken to have refused.
const longest_waking_ms = 1500.0

// Steps that play without a break. They share a fader, so that they can be stopped together.
data Run { fader: GainNode, end: F64 }

// Sound gains its echo on the way from the entrance to the exit.
data Room { entrance: GainNode, exit: GainNode }

data Hall { context: AudioContext, clap: AudioBuffer, room: Room, synth: Synth, run: Run? = none }

var hall: Hall? = none
var woken_at_ms = 0.0

pub data WebAudio {}

pub WebAudio is Speaker {
  fn wake(self) { open_hall() }
  fn is_waking(self) -> Bool { is_hall_opening() }
  fn latency_ms(self) -> Size { hall_latency_ms() }

  fn play(self, plan: Plan, step: Step, delay_ms: Int, joins_on: Bool) {
    play_in_hall(plan, step, delay_ms, joins_on)
  }

  fn hush(self) { hush_hall() }
}

fn open_hall() {
  if @hall is none and window.supports("AudioContext") { @hall = Hall(AudioContext()) }
  if @hall is some(hall) { resume(hall.context) }
  @woken_at_ms = window.performance.now()
}

fn is_hall_opening() -> Bool {
  @hall?.context.state == :suspended and window.performance.now() < @woken_at_ms + longest_waking_ms
}

fn hall_latency_ms() -> Size { (1000.0 * (@hall?.latency() else 0.0)).to_int_clamped(0) }

fn play_in_hall(plan: Plan, step: Step, delay_ms: Int, joins_on: Bool) {
  delay = F64(delay_ms) / 1000.0
  if edit @hall is some(hall) and hall.context.state == :running {
    hall.play(plan, step, delay, joins_on)
  }
}

fn hush_hall() {
  if edit @hall is some(hall) { hall.hush() }
}

action resume(context: AudioContext) {
  overlap if running

  // If the browser refuses, the morning plays in silence until the next press tries again.
  await context.resume() catch _ {}
}

fn Hall.new(context: AudioContext) -> Hall {
  clap = buffer_of(context, echo_of_a_clap(context.sample_rate))
  Hall { context, clap, room: Room(context, clap), synth: Synth(context.sample_rate) }
}

fn Room.new(context: BaseAudioContext, clap: AudioBuffer) -> Room {
  (entrance, exit) = (GainNode(context, gain: 0.9), GainNode(context))
  (echo, echo_level) = (ConvolverNode(context, buffer: clap), GainNode(context, gain: 0.3))
  entrance.connect(exit)
  entrance.connect(echo)
  echo.connect(echo_level)
  echo_level.connect(exit)
  exit.connect(context.destination)
  Room { entrance, exit }
}

// What the hall would make of this sound, until its echo has died away. Nothing is heard.
pub fn with_echo(dry: Samples, sample_rate: F64) -> Samples {
  clap = echo_of_a_clap(sample_rate)
  context = OfflineAudioContext(2, dry.left.size + clap.left.size, sample_rate)
  source = AudioBufferSourceNode(context, buffer: buffer_of(context, dry))
  source.connect(Room(context, buffer_of(context, clap)).entrance)
  source.start(0)
  wet = await context.start_rendering()
  Samples { left: wet.get_channel_data(0).list(), right: wet.get_channel_data(1).list() }
}

// An echo can't be emptied out of a room, so this shuts the door on it and moves to a new one.
fn Hall.hush(edit self) {
  if @run.take() is none { return }
  @room.exit.gain.set_target_at_time(0, @context.current_time, 0.01)
  @room = Room(@context, @clap)
  @synth = Synth(@context.sample_rate)
}

fn echo_of_a_clap(sample_rate: F64) -> Samples {
  var rng = random.new(1), clap = Samples { left: [], right: [] }
  for i in 0..sample_rate.to_int_clamped() {
    loudness = (-6.0 * F64(i) / sample_rate).exp()
    clap.left.push(F32(loudness * (rng.float() - 0.5)))
    clap.right.push(F32(loudness * (rng.float() - 0.5)))
  }

  clap
}

fn buffer_of(context: BaseAudioContext, samples: Samples) -> AudioBuffer {
  buffer = context.create_buffer(2, samples.left.size, context.sample_rate)
  buffer.copy_to_channel(Float32Array(samples.left), 0)
  buffer.copy_to_channel(Float32Array(samples.right), 1)
  buffer
}

fn Hall.latency(self) -> F64 {
  if @context.supports("outputLatency") { @context.output_latency } else { 0.0 }
}

fn Hall.play(edit self, plan: Plan, step: Step, delay: F64, joins_on: Bool) {
  wanted = @context.current_time + delay - @latency()
  buffer = buffer_of(@context, @synth.render(plan, step))
  start = start_time(if joins_on { @run?.end } else { none }, wanted, @context.current_time)
  if @run?.end != start { @end_run(start) }
  fader = @run?.fader else @new_fader()
  source = AudioBufferSourceNode(@context, buffer: buffer)
  source.connect(fader)
  source.start(start)
  @run = Run { fader, end: start + buffer.duration }
}

// A step joins on to the one before, unless that would put it out of time with the picture.
fn start_time(previous_end: F64?, wanted: F64, now: F64) -> F64 {
  if previous_end is some(end) and end > now and end.is_near(wanted, tolerance) { return end }

  // A fiftieth of a second is a whole number of samples at every usual rate, so joins don't click.
  (max(wanted - 0.01, now + 0.005) * 50.0).ceil() / 50.0
}

expect start_time(2.53, 2.5, 2.3) == 2.53
expect start_time(2.7, 2.5, 2.3) == 2.5 and start_time(none, 2.5, 2.3) == 2.5
expect start_time(2.28, 2.27, 2.3) == 2.32

fn Hall.new_fader(self) -> GainNode {
  fader = GainNode(@context)
  fader.connect(@room.entrance)
  fader
}

fn Hall.end_run(edit self, at: F64) {
  if @run.take() is some(run) { run.fader.gain.set_target_at_time(0, at, 0.01) }
}
