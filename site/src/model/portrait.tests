import ../rules/morning { Morning }
import ../rules/plan { Seed }
import ../test_helpers/mornings { Habit, meddle_until, played }
import ../test_helpers/sketches { words_on }

fn photograph(morning: Morning) -> List<Mark> {
  marks(Instant(morning, F64(morning.plan.shutter())))
}

test "the photograph shows every tooth but the one that dropped" {
  sketch = Sketch { camera: head_on, marks: photograph(played(7)) }
  expect words_on(sketch).sorted().join(" ")
    == "Picture day, morning no. 7 do do fa la la re re sol sol ti ti"
}

test "sprinkles that are put on during the triumph aren't in the photograph" {
  var morning = Morning(7)
  while morning.steps.size < morning.plan.triumph() { morning.advance() }
  morning.tempt(6)
  expect photograph(morning).size == photograph(played(7)).size
}

test "once it's taken, the photograph stays the same, whatever the viewer goes on to do" (
  seed: Seed,
  before: List<Habit>,
  after: List<Habit>,
) {
  var morning = Morning(seed)
  meddle_until(edit morning, morning.plan.shutter() + 1, before)
  taken = photograph(morning)
  for step_count in [morning.plan.triumph(), morning.plan.length()] {
    meddle_until(edit morning, step_count, after)
    expect photograph(morning) == taken
  }
}
