// What the teeth sound like in a step. The synthesizer has no other source of melody.
import ./morning { Morning, Step, is_ducking }
import ./plan { Plan }
import ./teeth { Tooth }
import ./tune
import ./wobble

pub type Timbre = prim | sour | whistle

// `pitch` is a MIDI note number, and `length` is in steps.
pub data Note { tooth: Tooth, timbre: Timbre, pitch: Int, length: Int }

pub fn note(plan: Plan, step: Step) -> Note? {
  // Every touch makes that tooth's note, and there's no note without a touch.
  claim result?.tooth == step.touch
  claim if result is some(played) { played.pitch == plan.keynote + teeth.semitones(played.tooth) }

  tooth = try step.touch
  timbre = timbre_of(tooth == plan.loose, step.sway is none)
  Note { tooth, timbre, pitch: plan.keynote + teeth.semitones(tooth), length: step.slot.length }
}

table timbre_of(is_loose_place: Bool, has_dropped: Bool) -> Timbre {
  false | _     => :prim
  true  | false => :sour
  true  | true  => :whistle
}

// How far sour notes are bent at each tick of the step, including those that are still ringing.
pub fn bend(step: Step) -> List<Int>? {
  claim (result is none) == (step.sway is none)
  claim if step.sway is some(leans) and result is some(bends) {
    bends.size == leans.size and every tick, lean in leans { bends[tick] == 3 * lean }
  }

  (try step.sway).map(wobble.sourness)
}

// In any morning, the loose tooth is sour until it pops, and its place only whistles afterward. No
// other tooth ever does either.
pub proof fn the_gap_only_whistles(morning: Morning, number: Size) {
  require number < morning.steps.size
  claim if note(morning.plan, morning.steps[number]) is some(played) {
    is_loose_place = played.tooth == morning.plan.loose
    (played.timbre == :whistle) == (is_loose_place and number >= morning.plan.pop())
      and (played.timbre == :sour) == (is_loose_place and number < morning.plan.pop())
  }
}

// The march never falls silent: each of its bars begins with a note, unless the tongue is ducking.
pub proof fn the_tongue_plays(morning: Morning, number: Size) {
  require number < morning.steps.size and tune.is_downbeat(morning.plan, number)
  claim note(morning.plan, morning.steps[number]) is not none or is_ducking(morning.steps[number])
}

// Every note is held for at least the step of its touch.
pub proof fn every_note_lasts(morning: Morning, number: Size) {
  require number < morning.steps.size
  claim if note(morning.plan, morning.steps[number]) is some(played) { played.length >= 1 }
}

// However it's meddled with, a triumph has at least these five whistles.
pub proof fn the_gap_does_whistle(morning: Morning, number: Size) {
  require number < morning.steps.size and tune.is_for_the_gap(morning.plan, number)
  claim note(morning.plan, morning.steps[number])?.timbre == :whistle
}
