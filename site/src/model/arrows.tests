import ../drawing/space { Camera, pixel }
import ../rules/morning { Morning }
import ../rules/plan { Seed, march_start, strain }
import ../test_helpers/mornings { played }

test "before each note, the arrows rank the teeth as the tongue does, and one points at the note" (
  seed: Seed,
) {
  morning = played(seed)
  for step in morning.steps {
    touched = step.touch else continue
    now = Instant(morning, F64(step.number) - 0.25)
    pulls = now.step.pulls
    expect width(now, touched) > 0.0
    for tooth in 0..teeth.count {
      if pulls[tooth] == 0 { expect width(now, tooth) == 0.0 }
      if pulls[tooth] > pulls[touched] { expect width(now, tooth) > width(now, touched) }
      if pulls[tooth] < pulls[touched] { expect width(now, tooth) < width(now, touched) }
    }
  }
}

fn loose_width_through_strain(morning: Morning, start: Int) -> F64 {
  morning.steps[start..][..strain].sum(
    step => width(Instant(morning, F64(step.number)), morning.plan.loose)
  )
}

// Whole strains are compared, since the tune itself may begin on the loose tooth. Morning 7554 has
// it for 9 of its first 24 notes, and thickens the least.
test "the loose tooth's arrow about doubles from the first strain to the last, in every morning" {
  set_time_limit(2m)
  for seed in 1..=9999 {
    morning = played(seed)
    expect loose_width_through_strain(morning, morning.plan.obsession())
      > 1.96 * loose_width_through_strain(morning, march_start)
  }
}

test "during the countdown, every stroke is red and points at the loose tooth" (seed: Seed) {
  morning = played(seed)
  from_above = Camera { frame: space.lying_at(space.up(0.0)), center: pixel(0.0, 0.0), scale: 1.0 }
  var sketch = Sketch { camera: from_above }
  draw(edit sketch, Instant(morning, F64(morning.plan.countdown() + 3)), point(0.0, 0.0, 5.0))
  doorstep = from_above.project(around(bearing_of(morning.plan.loose), 9.75, 0.0))
  expect sketch.marks.size > 10
  for mark in sketch.marks {
    expect mark is :lines([_, barbs], ink, _)
      and ink.red > 200.0
      and (barbs[1] - doorstep).length() < 0.1
  }
}
