import ../rules/plan { Seed }
import ../test_helpers/mornings { played }
import ./noises

test "the band plays the same wherever the tongue goes, so it never carries the tune" (seed: Seed) {
  morning = played(seed)
  for step in morning.steps {
    var untouched = copy step
    untouched.touch = none
    untouched.slot.note = none
    expect sounds(morning.plan, untouched) == sounds(morning.plan, step)
  }
}

test "in G major, the horns play G, B and D on the first chord, and A, C and E on the second" {
  expect Band { keynote: 67, chord: :one }.horns(1.0, 1.0).map(horn => horn.pitch) == [67, 59, 62]
  expect Band { keynote: 67, chord: :two }.horns(1.0, 1.0).map(horn => horn.pitch) == [57, 60, 64]
}

test "the band is silent from the pop to the shutter, so that every stair is heard" (seed: Seed) {
  morning = played(seed)
  drop = morning.steps[morning.plan.pop()..=morning.plan.shutter()]
  expect drop.all(step => sounds(morning.plan, step).is_empty())
  heard = drop.filter_map(step => noises.sounds(morning.plan, step).first()?.instrument)
  expect heard == [Instrument.cork] + List.filled(7, Instrument.knock) + [Instrument.crack]
}

test "every mishap is heard as it strikes" (seed: Seed) {
  morning = played(seed)
  for step in morning.steps {
    if step.mishap?.is_striking() == true {
      expect not noises.sounds(morning.plan, step).is_empty()
    }
  }
}
