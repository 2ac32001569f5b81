// Turns the morning's steps into samples, one step at a time.
import ../rules/melody
import ../rules/morning { Morning, Step }
import ../rules/plan { Plan }
import ../rules/teeth
import ../rules/wobble
import ./band { Sound }
import ./instruments
import ./noises
import ./voice { Request, Samples, Voice }

// A note stops this much of a step early, to leave some air before the next one.
const breathing_space = 0.3

pub type Synth {
  pub readonly sample_rate: F64,
  true_voices: List<Voice> = [],
  sour_voices: List<Voice> = [],
  noise_seed: u32 = 1,
}

pub fn Synth.new(sample_rate: F64) -> Synth { Synth { sample_rate } }

// All of a morning's steps, end to end.
pub fn render_all(morning: Morning, sample_rate: F64) -> Samples {
  var synth = Synth(sample_rate), all = Samples { left: [], right: [] }
  for step in morning.steps {
    samples = synth.render(morning.plan, step)
    all.left.extend(samples.left)
    all.right.extend(samples.right)
  }

  all
}

// The sound of one step, including whatever is still ringing from those before it.
pub fn Synth.render(edit self, plan: Plan, step: Step) -> Samples {
  @start_melody(plan, step)
  for sound in band.sounds(plan, step) + noises.sounds(plan, step) { @start_backing(plan, sound) }
  @mix(plan, step)
}

fn Synth.mix(edit self, plan: Plan, step: Step) -> Samples {
  count = (plan.step_seconds() * @sample_rate).round().to_int_clamped(1)
  var out = Samples { left: List.filled(count, F32(0.0)), right: List.filled(count, F32(0.0)) }
  for edit playing in @true_voices { playing.play(edit out, []) }
  if melody.bend(step) is some(bends) {
    ratios = frequency_ratios(bends, count)
    for edit playing in @sour_voices { playing.play(edit out, ratios) }
  } else {
    // The pop cuts off the tooth's last note.
    @sour_voices.clear()
  }

  @true_voices.retain(playing => not playing.is_spent())
  @sour_voices.retain(playing => not playing.is_spent())
  out
}

fn frequency_ratios(bends: [Int], count: Size) -> List<F64> {
  List.filled_by(count, i => (wobble.partway(bends, F64(i) / F64(count)) / 1200.0).exp2())
}

fn Synth.start_melody(edit self, plan: Plan, step: Step) {
  note = melody.note(plan, step) else return
  held_for = (F64(note.length) - breathing_space) * plan.step_seconds()
  pan = F64(note.tooth) / F64(teeth.count - 1) - 0.5
  for patch in instruments.for_melody(note.timbre) {
    started =
      @voice_for(Request { patch, pitch: note.pitch, delay: 0.0, held_for, loudness: 1.0, pan })
    if note.timbre == :sour { @sour_voices.push(started) } else { @true_voices.push(started) }
  }
}

fn Synth.start_backing(edit self, plan: Plan, sound: Sound) {
  (delay, held_for) = (sound.delay * plan.step_seconds(), sound.length * plan.step_seconds())
  Sound { instrument, pitch, loudness, .. } = sound
  for patch in instrument.patches {
    request = Request { patch, pitch, delay, held_for, loudness, pan: instrument.pan }
    @true_voices.push(@voice_for(request))
  }
}

fn Synth.voice_for(edit self, request: Request) -> Voice {
  @noise_seed = @noise_seed *% 747796405 +% 2891336453
  Voice(request, @sample_rate, @noise_seed)
}
