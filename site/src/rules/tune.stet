// The prim march that the tongue has in mind, and would play if nothing tempted it.
import random
import ./harmony { Chord }
import ./plan { Plan, bar, beat, march_start, strain }
import ./teeth { Incisor, Tooth }

// One step of the tune. A note is held for `length` steps.
pub data Slot { chord: Chord, note: Tooth? = none, length: Int = 0 }

pub fn Slot.ends_phrase(self) -> Bool { @length == longest_note }

// The ways to fill a beat: nothing new, one note, long and short, or three even notes.
type Rhythm = hold | plain | skip | run

// Two bars. The contour gives a place along the row for each beat.
type Motif { rhythms: List<Rhythm>, contour: List<Int> }
  claim @rhythms.size == 4 and @contour.size == 4 and every rhythm in @rhythms { rhythm != :hold }

const longest_note = 5

const motif_rhythms: List<List<Rhythm>> = [
  [:skip, :skip, :run, :plain],
  [:plain, :skip, :skip, :skip],
  [:skip, :run, :skip, :plain],
  [:plain, :plain, :run, :skip],
  [:run, :skip, :plain, :skip],
  [:skip, :skip, :plain, :run],
]

const contours: List<List<Int>> = [
  [0, 2, 4, 2],
  [4, 2, 3, 5],
  [2, 0, 2, 4],
  [0, 4, 5, 3],
  [2, 4, 3, 1],
  [4, 4, 5, 2],
]

// Every bar begins with a note, from the march to the pop and from the triumph to the coda.
pub spec fn is_downbeat(plan: Plan, step: Int) -> Bool {
  step % bar == 0 and (march_start <= step < plan.pop() or plan.triumph() <= step <= plan.coda())
}

// The gap has a long note in each strain of the triumph, and three notes to itself in the coda.
pub spec fn is_for_the_gap(plan: Plan, step: Int) -> Bool {
  step == plan.triumph() + 3 * bar
    or step == plan.triumph() + strain + 3 * bar
    or step - plan.coda() is 0 | 2 | 3
}

pub spec fn fills(slots: [Slot], plan: Plan) -> Bool {
  slots.size == plan.length() and every step, slot in slots {
    (if is_downbeat(plan, step) { slot.note is not none })
      and (if is_for_the_gap(plan, step) { slot.note == plan.loose })
  }
}

// A note of no length would be a touch with no sound.
pub spec fn are_held(slots: [Slot]) -> Bool {
  every slot in slots { slot.note is none or slot.length >= 1 }
}

spec fn has_downbeats(slots: [Slot]) -> Bool {
  every step, slot in slots { step % bar != 0 or slot.note is not none }
}

pub fn compose(plan: Plan) -> List<Slot> {
  claim fills(result, plan)
  claim are_held(result)

  var rng = random.stream(plan.seed, 1)
  home = harmony.cheerful_under(plan.loose)
  motif = invent(edit rng, teeth.low_do)
  opening = phrase(motif, leading_to(home), plan.loose)
  question = opening + phrase(motif, [:one, :six, :two, :five], 7)
  answer = opening + phrase(motif, [:one, :four, :five, :one], teeth.low_do)
  hurrah = opening + phrase(motif.raised(3), [:one, :four, :five, :one], teeth.high_do)

  second_motif = invent(edit rng, teeth.low_do + 3)
  trio = phrase(second_motif, [:four, :one, :two, home], plan.loose)
    + phrase(second_motif.raised(-1), [:six, :three, :four, :five], 4)

  var slots = List.filled(2 * bar, Slot { chord: :five }) + question + answer + trio
  if plan.strains == 6 { slots.extend(question) }
  slots + answer + obsession(plan.loose) + countdown(plan) + question + hurrah + coda(plan.loose)
}

fn invent(edit rng: random.Rng, lowest: Int) -> Motif {
  rhythms = motif_rhythms[rng.below(motif_rhythms.size)]
  Motif { rhythms, contour: contours[rng.below(contours.size)] }.raised(lowest)
}

fn Motif.raised(self, places: Int) -> Motif {
  Motif { ..self, contour: @contour.map(place => place + places) }
}

fn leading_to(home: Chord) -> List<Chord> {
  match home {
    :one => [:one, :four, :five, :one]
    :four => [:one, :five, :one, :four]
    else => [:one, :four, :one, home]
  }
}

// Four bars: the motif, a bar that heads for the last note, and that note, held.
fn phrase(motif: Motif, chords: [Chord], last: Tooth) -> List<Slot> {
  require chords.size == 4
  claim result.size == 4 * bar and has_downbeats(result)
  claim if chords[3].has(last) { result[3 * bar].note == last }

  leaving = motif.contour[3]
  approach = if leaving < last { last - 1 } else { last + 1 }
  places = motif.contour + [(leaving + approach + 1) / 2, approach, last, last]
  decorate(places, motif.rhythms + [motif.rhythms[0], :run, :plain, :hold], chords)
}

// The tune paces up and down on either side of the loose tooth, faster and faster.
fn obsession(loose: Incisor) -> List<Slot> {
  claim result.size == strain and has_downbeats(result)

  (gloom, cheer) = (harmony.gloomy_under(loose), harmony.cheerful_under(loose))
  places = List.filled_by(16, i => loose + [0, 2, 0, -2][i % 4])
  rhythms = List.filled_by(16, i => if i < 8 and i % 4 < 3 { Rhythm.skip } else { Rhythm.run })
  decorate(places, rhythms, [gloom, gloom, cheer, gloom, gloom, cheer, gloom, :five])
}

// The tongue prods once for "three", twice for "two", and frantically for "one". Then the melody
// waits until the photograph has been taken.
fn countdown(plan: Plan) -> List<Slot> {
  claim result.size == 7 * bar and has_downbeats(result[..3 * bar])

  prods = [0, 6, 9, 12, 13, 14, 15, 16]
  with_lengths(List.filled_by(plan.triumph() - plan.countdown(), step => {
    Slot { chord: :five, note: if prods.has(step) { some(plan.loose) } else { none } }
  }))
}

// The gap gets a solo, and the tongue runs up the row to the last chord.
fn coda(loose: Incisor) -> List<Slot> {
  claim result.size == 4 * bar
  claim result[0].note == loose and result[2].note == loose and result[3].note == loose

  solo: List<Tooth?> = [loose, none, loose, loose, none, none]
  run: List<Tooth?> = [none, none, none, 7, 8, 9]
  with_lengths(
    solo.map(note => Slot { chord: harmony.cheerful_under(loose), note })
      + run.map(note => Slot { chord: :five, note })
      + [Slot { chord: :one, note: teeth.high_do }]
      + List.filled(2 * bar - 1, Slot { chord: :one })
  )
}

// Puts a note of the chord on each beat, and joins them up with passing notes.
fn decorate(places: [Int], rhythms: [Rhythm], chords: [Chord]) -> List<Slot> {
  require rhythms.size == places.size and 2 * chords.size == places.size
  claim result.size == beat * places.size and are_held(result)
  claim every step, slot in result {
    i = step / beat
    if step % beat == 0 and rhythms[i] != :hold {
      is_in_chord = 0 <= places[i] < teeth.count and chords[i / 2].has(places[i])
      slot.note is some(tooth) and (tooth == places[i] or not is_in_chord)
    }
  }

  anchors = List.filled_by(places.size, i => chords[i / 2].nearest(places[i]))
  var slots = List<Slot>()
  for i, anchor in anchors {
    for note in fill_beat(rhythms[i], anchor, anchors[min(i + 1, anchors.size - 1)]) {
      slots.push(Slot { chord: chords[i / 2], note })
    }
  }

  with_lengths(slots)
}

fn fill_beat(rhythm: Rhythm, from: Tooth, to: Tooth) -> List<Tooth?> {
  distance = (to - from).abs()
  way = if to > from { 1 } else { -1 }

  // A passing note that would be off the end of the row repeats the first note instead.
  before_next = Tooth.of(to - way) else from
  match rhythm {
    :hold => [none, none, none]
    :plain => [from, none, none]
    :skip => [from, none, before_next]
    :run if distance == 0 => [from, from, from]
    :run => [from, Tooth.of(to - 2 * way) else from, before_next]
  }
}

// Holds each note until the next one.
fn with_lengths(take slots: List<Slot>) -> List<Slot> {
  claim result.size == old slots.size and are_held(result)
  claim every i, slot in result { slot.note == (old slots)[i].note }

  var room = 1
  for i in reverse 0..slots.size {
    invariant room >= 1

    if slots[i].note is none {
      room += 1
    } else {
      slots[i].length = min(room, longest_note)
      room = 1
    }
  }

  slots
}
