// These measure the samples themselves, as a tuner would.
import ../rules/morning { Morning }
import ../rules/teeth { Tooth }
import ../rules/tune { Slot }
import ../rules/wobble { Lean }
import ../test_helpers/mornings { played }

const rate = 48000.0

// The loose tooth is the A at 440 Hz.
const in_f = Plan { ..Plan(1), loose: 5, keynote: 65 }

fn step_with(touch: Tooth?, lean: Lean?) -> Step {
  var step = Step {
    ..Morning(1).steps[0],
    slot: Slot { chord: :one, length: 5 },
    touch,
    sway: none,
  }

  if lean is some(steady) { step.sway = List.filled(9, steady) }
  step
}

// A step's melody, without the band.
fn Synth.solo(edit self, step: Step) -> Samples {
  @start_melody(in_f, step)
  @mix(in_f, step)
}

fn strength_at(samples: [F32], hertz: F64) -> F64 {
  var real = 0.0, imaginary = 0.0
  for i, sample in samples {
    angle = 6.283185307 * hertz * F64(i) / rate
    real += F64(sample) * angle.cos()
    imaginary += F64(sample) * angle.sin()
  }

  real.hypot(imaginary) / F64(samples.size)
}

// How many cents from `hertz` the strongest sound near it is.
fn cents_off(samples: Samples, hertz: F64) -> Int {
  List
      .filled_by(301, i => i - 150)
      .max_by(
        cents => strength_at(samples.left, hertz * (F64(cents) / 1200.0).exp2()).ordered_bits()
      )
    else panic("there are candidates")
}

test "the loose tooth sounds three cents off for each degree that it leans" {
  degrees = each(-40, -10, 3, 25)
  var synth = Synth(rate)
  expect cents_off(synth.solo(step_with(5, 100 * degrees)), 880.0) == 3 * degrees
}

test "a note that's still ringing follows the lean" {
  var synth = Synth(rate)
  _ = synth.solo(step_with(5, 500))
  expect cents_off(synth.solo(step_with(none, 2000)), 880.0) == 60
}

test "its neighbor stays in tune" {
  var synth = Synth(rate)
  expect cents_off(synth.solo(step_with(4, 2500)), 783.99) == 0
}

test "the gap whistles in tune, two octaves up, with nothing left of the tooth's own sound" {
  var synth = Synth(rate)
  expect strength_at(synth.solo(step_with(5, 0)).left, 880.0) > 0.02
  whistle = synth.solo(step_with(5, none))
  expect cents_off(whistle, 1760.0) == 0 and strength_at(whistle.left, 1760.0) > 0.05
  expect strength_at(whistle.left, 440.0) < 0.001 and strength_at(whistle.left, 880.0) < 0.001
}

test "with no touch there's no sound, and a note's voices are let go once it has died away" {
  var synth = Synth(rate)
  expect synth.solo(step_with(none, 900)).left.all(sample => sample == 0.0)
  _ = synth.solo(step_with(each(4, 5), 900))
  for _ in 0..8 { _ = synth.solo(step_with(none, 900)) }
  expect synth.true_voices.is_empty() and synth.sour_voices.is_empty()
}

test "a whole morning never clips, at a high or a low sample rate" {
  set_time_limit(2m)
  (seed, sample_rate) = each((4, 48000.0), (7, 16000.0))
  morning = played(seed)
  var synth = Synth(sample_rate)
  for step in morning.steps {
    samples = synth.render(morning.plan, step)
    expect (samples.left + samples.right).all(sample => sample.abs() < 1.0)
    if step.touch is not none { expect samples.left.any(sample => sample > 0.1) }
    expect synth.true_voices.size < 50
  }
}
