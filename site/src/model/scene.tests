import ../drawing/color { Color }
import ../drawing/space { Pixel, pixel }
import ../test_helpers/mornings { played }
import ./viewpoint { Orbit }

fn are_finite(corners: [Pixel]) -> Bool { corners.all(corner => corner.is_finite()) }

// A canvas throws at a negative radius, and silently drops a line to nowhere.
fn can_be_painted(mark: Mark) -> Bool {
  match mark {
    :shape(corners, _, _) => are_finite(corners)
    :lines(paths, _, _) | :blur(paths, _, _) => paths.all(path => are_finite(path))
    :ball(center, radius, _) => center.is_finite() and radius >= 0.0
    :words(_, center, across, down, _) => are_finite([center, across, down])
  }
}

// Between them, these two mornings have all four mishaps.
test "every moment of a morning can be painted, up to its very end" {
  set_time_limit(2m)
  morning = played(each(4, 7))
  for halves in 0..=2 * morning.plan.length() {
    now = Instant(morning, F64(halves) / 2.0)
    camera = viewpoint.camera(now, Orbit {}, pixel(1280.0, 600.0))
    expect foreground(now, camera).all(can_be_painted)
  }
}

fn is_felt(fill: Color) -> Bool { fill.red > 130.0 and fill.green < 83.0 and fill.blue > 80.0 }

test "in the finished picture, each note has felt on top of its tooth, and the arrows show" {
  morning = played(each(4, 7))
  for step in morning.steps {
    tooth = step.touch else continue
    now = Instant(morning, F64(step.number))
    camera = viewpoint.camera(now, Orbit {}, pixel(1280.0, 600.0))
    marks = foreground(now, camera)
    crown = camera.project(colonnade.contact(now, tooth))
    expect marks.any(mark => {
      mark is :shape(corners, fill, _)
        and is_felt(fill)
        and corners.any(it => (it - crown).length() < 0.1)
    })

    var pencil = Sketch { camera }
    arrows.draw(edit pencil, now, tongue.tip(now))
    expect marks.has(pencil.marks[0])
  }
}
