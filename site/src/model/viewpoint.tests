import ../drawing/color { card }
import ../drawing/sketch { Mark, Sketch }
import ../rules/plan { Seed }
import ../test_helpers/mornings { played }
import ../test_helpers/sketches { furthest_orbits, opacity_at }
import ./tongue

test "every touch is on the screen, however the model is turned and whatever the window's shape" (
  seed: Seed,
  right: i16,
  down: i16,
) {
  morning = played(seed)
  orbit = Orbit {}.dragged(F64(right), F64(down))
  for size in [pixel(320.0, 600.0), pixel(1280.0, 600.0), pixel(900.0, 250.0)] {
    for step in morning.steps {
      if step.touch is none { continue }
      now = Instant(morning, F64(step.number))
      tip = camera(now, orbit, size).project(tongue.tip(now))
      expect 0.0 < tip.x < size.x and 0.0 < tip.y < size.y
    }
  }
}

test "pointing at a tooth's name finds that tooth, and pointing at the stairs finds none" {
  now = Instant(played(7), 0.0)
  seen_by = camera(now, Orbit {}, pixel(1280.0, 600.0))
  for tooth in 0..teeth.count {
    expect tooth_at(now, seen_by, seen_by.project(colonnade.socket(tooth).at(0.0, 1.9, 0.35)))
      == tooth
  }

  expect tooth_at(now, seen_by, seen_by.project(point(0.0, -0.6, 12.0))) is none
}

test "pointing at the gap finds the tooth that has gone" {
  now = Instant(played(7), 400.0)
  seen_by = camera(now, Orbit {}, pixel(1280.0, 600.0))
  expect tooth_at(now, seen_by, seen_by.project(colonnade.socket(5).at(0.0, 1.5, 0.0))) == 5
}

fn corners_of(mark: Mark) -> List<Pixel>? {
  if mark is :shape(corners, _, _) { corners } else { none }
}

test "pointing at any part of a tooth finds the one that's painted on top there" (
  seed: Seed,
  time: u8,
  right: i8,
  down: i8,
) {
  now = Instant(played(seed), F64(time) * 1.6)
  seen_by = camera(now, Orbit {}.dragged(2.0 * F64(right), 2.0 * F64(down)), pixel(1280.0, 600.0))
  var row = Sketch { camera: seen_by }
  colonnade.draw(edit row, now)

  var faces = List<(Tooth, List<Pixel>)>(), places = List<Pixel>()
  for tooth in 0..teeth.count {
    stance = colonnade.stance(now, tooth) else continue
    var alone = Sketch { camera: seen_by }
    colonnade.draw_tooth(edit alone, tooth, stance, card, false)
    faces.extend(alone.marks.filter_map(corners_of).map(corners => (tooth, corners)))
    for (x, y) in [(-0.42, 0.3), (0.42, 0.3), (-0.65, 2.1), (0.65, 2.1), (0.0, 2.35)] {
      places.extend([-0.3, 0.3].map(z => seen_by.project(stance.at(x, y, z))))
    }
  }

  for place in places {
    on_top = row.marks.filter(mark => opacity_at(mark, place) == 1.0).filter_map(corners_of).last()
    (tooth, _) = faces.first_where(face => face.1 == on_top) else panic("no tooth is painted here")
    expect tooth_at(now, seen_by, place) == tooth
  }
}

test "a camera that's held still never moves" (time: u8) {
  (morning, size) = (played(7), pixel(800.0, 600.0))
  expect camera(Instant(morning, F64(time) * 1.7), Orbit {}, size, is_still: true)
    == camera(Instant(morning, 0.0), Orbit {}, size)
}

test "the camera never follows the fall while there's a touch to see" (seed: Seed) {
  (morning, size) = (played(seed), pixel(667.0, 248.0))
  for step in morning.steps[morning.plan.countdown()..] {
    if step.touch is none { continue }
    now = Instant(morning, F64(step.number))
    expect furthest_orbits.all(orbit => camera(now, orbit, size).center.y.is_near(124.0, 0.001))
  }
}
