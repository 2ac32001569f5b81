import ./plan { Seed, march_start, strain }

test "the tune fills the morning, and ends on the high keynote" (seed: Seed) {
  plan = Plan(seed)
  slots = compose(plan)
  expect slots.size == plan.length()
  expect slots.find_last_where(slot => slot.note is not none) == plan.last_chord()
  expect slots[plan.last_chord()].note == teeth.high_do
}

test "the march has a note of the chord on every beat that has a note" (seed: Seed) {
  plan = Plan(seed)
  for step, slot in compose(plan)[..plan.countdown()] {
    if step % beat == 0 and slot.note is some(tooth) { expect slot.chord.has(tooth) }
  }
}

test "each strain of the march and of the triumph lingers on the loose tooth" (seed: Seed) {
  plan = Plan(seed)
  slots = compose(plan)
  starts = List.filled_by(plan.strains - 1, i => march_start + i * strain)
  for start in starts + [plan.triumph(), plan.triumph() + strain] {
    expect slots[start + 3 * bar].note == plan.loose and slots[start + 3 * bar].length == 5
  }
}

test "the march that returns in triumph is the one that began the morning" (seed: Seed) {
  plan = Plan(seed)
  slots = compose(plan)
  expect slots[plan.triumph()..][..strain] == slots[march_start..][..strain]
  expect slots[plan.pop()..plan.triumph()].all(slot => slot.note is none)
}

test "most seeds have an opening of their own" {
  openings = List.filled_by(40, i => compose(Plan(i + 1))[..strain].map(slot => slot.note else -1))
  expect Set.of(openings).size > 30
}

expect fill_beat(:run, 3, 6) == [3, 4, 5]
expect fill_beat(:skip, 7, 5) == [7, none, 6]
expect fill_beat(:skip, 11, 11) == [11, none, 11]
