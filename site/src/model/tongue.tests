import ../rules/melody
import ../rules/plan { Seed }
import ../rules/teeth
import ../test_helpers/mornings { Habit, meddled_with, played }

fn drawn_tip(now: Instant) -> Point { ribs(tip(now))[slices].middle }

test "as each melody note begins, the tongue is on its tooth, and stays long enough to be seen" (
  seed: Seed,
  habits: List<Habit>,
) {
  morning = meddled_with(seed, habits)
  for step in morning.steps {
    note = melody.note(morning.plan, step) else continue
    for delay in [0.0, 0.29] {
      now = Instant(morning, F64(step.number) + delay)
      expect (drawn_tip(now) - colonnade.contact(now, note.tooth)).length() < 0.001
    }
  }
}

test "the tongue lifts clear of the whole row before each note, even a repeated one" (seed: Seed) {
  morning = played(seed)
  for step in morning.steps {
    if step.touch is none { continue }
    now = Instant(morning, F64(step.number) - 0.35)
    for tooth in 0..teeth.count {
      expect (tip(now) - colonnade.contact(now, tooth)).length() > 0.3
    }
  }
}
