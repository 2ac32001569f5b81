import ../rules/mornings { played }
import ../rules/plan { Seed }
import ./tongue

test "every touch is on the screen, however the model is turned and whatever the window's shape" (
  seed: Seed,
  right: i16,
  down: i16,
) {
  morning = played(seed)
  orbit = Orbit {}.dragged(F64(right), F64(down))
  for size in [pixel(320.0, 600.0), pixel(1280.0, 600.0), pixel(900.0, 250.0)] {
    for step in morning.steps {
      if step.touch is none { continue }
      now = Instant(morning, F64(step.number))
      tip = camera(now, orbit, size).project(tongue.tip(now))
      expect 0.0 < tip.x < size.x and 0.0 < tip.y < size.y
    }
  }
}

test "pointing at a tooth's name finds that tooth, and pointing at the stairs finds none" {
  seen_by = camera(Instant(played(7), 0.0), Orbit {}, pixel(1280.0, 600.0))
  for tooth in 0..teeth.count {
    expect tooth_at(seen_by, seen_by.project(colonnade.socket(tooth).at(0.0, 1.9, 0.35))) == tooth
  }

  expect tooth_at(seen_by, seen_by.project(point(0.0, -0.6, 12.0))) is none
}

test "a camera that's held still never moves" (time: u8) {
  (morning, size) = (played(7), pixel(800.0, 600.0))
  expect camera(Instant(morning, F64(time) * 1.7), Orbit {}, size, is_still: true)
    == camera(Instant(morning, 0.0), Orbit {}, size)
}
