// The prim march that the tongue has in mind, and would play if nothing tempted it.
import random
import ./harmony { Chord }
import ./plan { Plan, bar, beat }
import ./teeth { Incisor, Tooth }

// One step of the tune. A note is held for `length` steps.
pub data Slot { chord: Chord, note: Tooth? = none, length: Int = 0 }

pub fn Slot.ends_phrase(self) -> Bool { @length == longest_note }

// The ways to fill a beat: nothing new, one note, long and short, or three even notes.
type Rhythm = hold | plain | skip | run

// Two bars. The contour gives a place along the row for each beat.
data Motif { rhythms: List<Rhythm>, contour: List<Int> }

const longest_note = 5

const motif_rhythms: List<List<Rhythm>> = [
  [:skip, :skip, :run, :plain],
  [:plain, :skip, :skip, :skip],
  [:skip, :run, :skip, :plain],
  [:plain, :plain, :run, :skip],
  [:run, :skip, :plain, :skip],
  [:skip, :skip, :plain, :run],
]

const contours: List<List<Int>> = [
  [0, 2, 4, 2],
  [4, 2, 3, 5],
  [2, 0, 2, 4],
  [0, 4, 5, 3],
  [2, 4, 3, 1],
  [4, 4, 5, 2],
]

// Has a slot for every step of the morning.
pub fn compose(plan: Plan) -> List<Slot> {
  var rng = random.stream(plan.seed, 1)
  home = harmony.cheerful_under(plan.loose)
  motif = invent(edit rng, teeth.low_do)
  opening = phrase(motif, leading_to(home), plan.loose)
  question = opening + phrase(motif, [:one, :six, :two, :five], 7)
  answer = opening + phrase(motif, [:one, :four, :five, :one], teeth.low_do)
  hurrah = opening + phrase(motif.raised(3), [:one, :four, :five, :one], teeth.high_do)

  second_motif = invent(edit rng, teeth.low_do + 3)
  trio = phrase(second_motif, [:four, :one, :two, home], plan.loose)
    + phrase(second_motif.raised(-1), [:six, :three, :four, :five], 4)

  var slots = List.filled(2 * bar, Slot { chord: :five }) + question + answer + trio
  if plan.strains == 6 { slots.extend(question) }
  slots + answer + obsession(plan.loose) + countdown(plan) + question + hurrah + coda(plan.loose)
}

fn invent(edit rng: random.Rng, lowest: Int) -> Motif {
  rhythms = motif_rhythms[rng.below(motif_rhythms.size)]
  Motif { rhythms, contour: contours[rng.below(contours.size)] }.raised(lowest)
}

fn Motif.raised(self, places: Int) -> Motif {
  Motif { ..self, contour: @contour.map(place => place + places) }
}

fn leading_to(home: Chord) -> List<Chord> {
  match home {
    :one => [:one, :four, :five, :one]
    :four => [:one, :five, :one, :four]
    else => [:one, :four, :one, home]
  }
}

// Four bars: the motif, a bar that heads for the last note, and that note, held.
fn phrase(motif: Motif, chords: [Chord], last: Tooth) -> List<Slot> {
  leaving = motif.contour[3]
  approach = if leaving < last { last - 1 } else { last + 1 }
  places = motif.contour + [(leaving + approach + 1) / 2, approach, last, last]
  decorate(places, motif.rhythms + [motif.rhythms[0], :run, :plain, :hold], chords)
}

// The tune paces up and down on either side of the loose tooth, faster and faster.
fn obsession(loose: Incisor) -> List<Slot> {
  (gloom, cheer) = (harmony.gloomy_under(loose), harmony.cheerful_under(loose))
  places = List.filled_by(16, i => loose + [0, 2, 0, -2][i % 4])
  rhythms = List.filled_by(16, i => if i < 8 and i % 4 < 3 { Rhythm.skip } else { Rhythm.run })
  decorate(places, rhythms, [gloom, gloom, cheer, gloom, gloom, cheer, gloom, :five])
}

// The tongue prods once for "three", twice for "two", and frantically for "one". Then the melody
// waits until the photograph has been taken.
fn countdown(plan: Plan) -> List<Slot> {
  prods = [0, 6, 9, 12, 13, 14, 15, 16]
  with_lengths(List.filled_by(plan.triumph() - plan.countdown(), step => {
    Slot { chord: :five, note: if prods.has(step) { some(plan.loose) } else { none } }
  }))
}

// The gap gets a solo, and the tongue runs up the row to the last chord.
fn coda(loose: Incisor) -> List<Slot> {
  solo: List<Tooth?> = [loose, none, loose, loose, none, none]
  run: List<Tooth?> = [none, none, none, 7, 8, 9]
  with_lengths(
    solo.map(note => Slot { chord: harmony.cheerful_under(loose), note })
      + run.map(note => Slot { chord: :five, note })
      + [Slot { chord: :one, note: teeth.high_do }]
      + List.filled(2 * bar - 1, Slot { chord: :one })
  )
}

// Puts a note of the chord on each beat, and joins them up with passing notes.
fn decorate(places: [Int], rhythms: [Rhythm], chords: [Chord]) -> List<Slot> {
  anchors = List.filled_by(places.size, i => chords[i / 2].nearest(places[i]))
  var slots = List<Slot>()
  for i, anchor in anchors {
    for note in fill_beat(rhythms[i], anchor, anchors[min(i + 1, anchors.size - 1)]) {
      slots.push(Slot { chord: chords[i / 2], note })
    }
  }

  with_lengths(slots)
}

fn fill_beat(rhythm: Rhythm, from: Tooth, to: Tooth) -> List<Tooth?> {
  distance = (to - from).abs()
  way = if to > from { 1 } else { -1 }

  // A passing note that would be off the end of the row repeats the first note instead.
  before_next = Tooth.of(to - way) else from
  match rhythm {
    :hold => [none, none, none]
    :plain => [from, none, none]
    :skip => [from, none, before_next]
    :run if distance == 0 => [from, from, from]
    :run => [from, Tooth.of(to - 2 * way) else from, before_next]
  }
}

// Holds each note until the next one.
fn with_lengths(take slots: List<Slot>) -> List<Slot> {
  var room = 1
  for i in reverse 0..slots.size {
    if slots[i].note is none {
      room += 1
    } else {
      slots[i].length = min(room, longest_note)
      room = 1
    }
  }

  slots
}
