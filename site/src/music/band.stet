// The school band. It keeps time and plays chords, and leaves the tune to the teeth.
import ../rules/harmony { Chord }
import ../rules/morning { Step }
import ../rules/plan { Plan, bar, beat, march_start, strain }
import ./instruments { Instrument }

// `length` and `delay` are in steps.
pub data Sound {
  instrument: Instrument,
  pitch: Int,
  loudness: F64 = 1.0,
  length: F64 = 1.0,
  delay: F64 = 0.0,
}

pub fn sounds(plan: Plan, step: Step) -> List<Sound> {
  // The players stop to stare, at a mishap and at the drop.
  if step.mishap is some(underway) and underway.scares_tongue() { return [] }
  band = Band { keynote: plan.keynote, chord: step.slot.chord }
  match plan.scene_at(step.number) {
    :lining_up => band.roll_off(step.number)
    :march => band.march(step.number - march_start, 0.75)
    :obsession => band.fret(step.number - plan.obsession())
    :countdown => band.count_down(step.number - plan.countdown())
    :drop => []
    :photograph if step.number < plan.shutter() + beat => []
    :photograph => band.roll_off(step.number - plan.shutter())
    :triumph if step.number < plan.coda() => band.swagger(step.number - plan.triumph())
    :triumph => band.finish(step.number - plan.coda())
  }
}

// Each method's `step` counts from the start of its own passage.
data Band { keynote: Int, chord: Chord }

// Two bars of drums that bring the march in.
fn Band.roll_off(self, step: Int) -> List<Sound> {
  match step {
    0 | 3 => [snare(0.9), bass_drum(0.8)]
    4 | 5 => roll(0.55)
    6 => @horns(1.1, 1.6) + [@tuba(0, 2.0), snare(1.0), bass_drum(1.0)]
    8 => @horns(1.0, 0.6) + [snare(0.7)]
    9..=11 => @horns(1.1, 0.6) + roll(0.7) + [@tuba(2 * (step - 9), 0.8)]
    else => []
  }
}

// Oom-pah, with a held chord under the long note at the end of each phrase.
fn Band.march(self, step: Int, loudness: F64) -> List<Sound> {
  ends_phrase = step / bar % 4 == 3
  played: List<Sound> = match step % bar {
    0 if ends_phrase => @horns(1.1, 4.6) + [@tuba(0, 1.6), bass_drum(0.9), snare(0.6)]
    0 => [@tuba(0, 1.4), bass_drum(0.9), snare(0.5)]
    1 => []
    3..=5 if ends_phrase => roll(0.45) + [@tuba([7, @chord.third, 7][step % beat], 0.7)]
    2 if ends_phrase => []
    3 => [@tuba(-5, 1.4), bass_drum(0.5), snare(0.45)]
    4 => []
    else => @horns(1.0, 0.55) + [snare(0.35)]
  }

  played.map(sound => Sound { ..sound, loudness: sound.loudness * loudness })
}

// The band gets stuck on the loose tooth's chords, and the drums creep up.
fn Band.fret(self, step: Int) -> List<Sound> {
  worry = F64(step) / F64(strain)
  var played: List<Sound> = if worry < 0.5 {
    [snare(0.25 + 0.4 * worry)]
  } else {
    roll(0.7 * worry)
  }

  if step % bar == 0 { played.extend(@horns(0.75 + 0.4 * worry, 5.7)) }
  if step % beat == 0 { played.extend([@tuba(0, 1.2), bass_drum(0.5 + 0.5 * worry)]) }
  if step % beat == 2 and worry > 0.25 { played.push(@tuba(-1, 0.6)) }
  played
}

fn Band.count_down(self, step: Int) -> List<Sound> {
  drums = roll(0.3 + 0.04 * F64(step))
  if step % bar == 0 { drums + @horns(1.4, 1.2) + [@tuba(0, 1.2), bass_drum(1.0)] } else { drums }
}

// The march again, with cymbals and trombones.
fn Band.swagger(self, step: Int) -> List<Sound> {
  var played = @march(step, 1.0)
  if step % beat == 0 {
    played.push(cymbal(if step % (4 * bar) == 0 { 1.2 } else { 0.3 }))
  }

  if step % bar == 0 {
    for interval in [0, 7] {
      played.push(Sound { instrument: :horn, pitch: @pitch_from(48, interval), length: 5.5 })
    }
  }

  played
}

// The band drops out for the gap's solo, and comes back for the last chord.
fn Band.finish(self, step: Int) -> List<Sound> {
  match step {
    6..=11 => roll(0.1 * F64(step - 3))
    12 => @horns(1.6, 5.0) + [@tuba(0, 5.0), bass_drum(1.0), snare(1.0), cymbal(1.3)]
    else => []
  }
}

// The note that's `interval` above the chord's root, in the octave that begins at `lowest`.
fn Band.pitch_from(self, lowest: Int, interval: Int) -> Int {
  lowest + (@keynote + @chord.root + interval - lowest).floor_mod(12)
}

fn Band.tuba(self, interval: Int, length: F64) -> Sound {
  Sound { instrument: :tuba, pitch: @pitch_from(40, 0) + interval, length }
}

fn Band.horns(self, loudness: F64, length: F64) -> List<Sound> {
  [0, @chord.third, 7].map(interval => Sound {
    instrument: :horn,
    pitch: @pitch_from(56, interval),
    loudness,
    length,
  })
}

fn bass_drum(loudness: F64) -> Sound { Sound { instrument: :bass_drum, pitch: 35, loudness } }
fn snare(loudness: F64) -> Sound { Sound { instrument: :snare, pitch: 105, loudness } }
fn cymbal(loudness: F64) -> Sound { Sound { instrument: :cymbal, pitch: 117, loudness } }

fn roll(loudness: F64) -> List<Sound> {
  [
    snare(loudness),
    Sound { ..snare(0.7 * loudness), delay: 0.33 },
    Sound { ..snare(0.8 * loudness), delay: 0.67 },
  ]
}
