// Asks what's painted on top of each touch.
import ../drawing/color { card }
import ../drawing/sketch { Mark, Sketch }
import ../drawing/space { Frame, Pixel, ellipse, lying_at, pixel }
import ../rules/instant { Instant }
import ../rules/mishaps { Mishap, Underway }
import ../rules/plan { Plan, Seed }
import ../rules/teeth { Tooth }
import ../rules/wobble { Side }
import ../test_helpers/mornings { Habit, meddled_with, played }
import ../test_helpers/sketches { furthest_orbits, opacity_at }
import ./colonnade
import ./scene
import ./tongue
import ./viewpoint { Orbit }

// How much of these places still shows once the marks have been painted over them, from 0 to 1.
fn showing(places: [Pixel], marks: [Mark]) -> F64 {
  places.sum(place => {
    var left = 1.0
    for mark in marks { left *= 1.0 - opacity_at(mark, place) }
    left / F64(places.size)
  })
}

// A floating note or a neighboring tooth may hide part of the tongue's tip or of the crown that it
// touches, but at least a third of each has to show.
fn expect_in_sight(now: Instant, tooth: Tooth, orbit: Orbit) {
  camera = viewpoint.camera(now, orbit, pixel(1280.0, 600.0))
  marks = scene.foreground(now, camera)
  var felt = Sketch { camera }
  tongue.draw(edit felt, tongue.tip(now))
  felt_at = marks.find(felt.marks[0]) else panic("the tongue isn't drawn")
  over_tongue = marks[felt_at + felt.marks.size..]
  tip = Frame { ..camera.frame, origin: tongue.tip(now) }.outline(ellipse(1.0, 1.0, 12))
  expect showing(felt.project(tip), over_tongue) >= 0.33

  stance = colonnade.stance(now, tooth) else return
  var cut_out = Sketch { camera }
  colonnade.draw_tooth(edit cut_out, tooth, stance, card, false)
  some(:shape(face, _, _)) =
    cut_out.marks.last_where(it => it is :shape(_, _, _)) else panic("no face")
  face_at = marks.find_where(it => it is :shape(corners, _, _) and corners == face)
    else panic("the tooth isn't drawn")

  // The tooth's own name is the only lettering between it and the tongue that could be in the way.
  over_tooth = marks[face_at + 1..felt_at].filter(it => it is not :words(_, _, _, _, _))
  top = lying_at(stance.at(0.0, 2.5, 0.0)).outline(ellipse(0.6, 0.6, 12))
  front = Frame { ..stance, origin: stance.at(0.0, 1.9, 0.35) }.outline(ellipse(1.0, 1.0, 12))
  expect showing(felt.project(top + front), over_tooth + over_tongue) >= 0.33
}

test "no mishap hides a touch, on any tooth, however the model is turned" {
  set_time_limit(2m)
  var now = Instant(played(7), 230.15)
  now.plan = Plan { ..now.plan, loose: each(4..8), side: each(Side.all) }
  now.step.sway = List.filled(9, 2000 * now.plan.side.sign)
  for mishap in Mishap.all {
    for age in 0..mishaps.length {
      underway = Underway { mishap, age }
      if underway.scares_tongue() { continue }
      for tooth in 0..teeth.count {
        (now.step.mishap, now.step.touch) = (underway, tooth)
        for orbit in furthest_orbits { expect_in_sight(now, tooth, orbit) }
      }
    }
  }
}

test "the loose tooth hides no touch, however far it leans" {
  set_time_limit(2m)
  var now = Instant(played(7), 290.15)
  now.plan.loose = each(4..8)
  for lean in -4500..=4500 by 500 {
    for tooth in 0..teeth.count {
      (now.step.sway, now.step.touch) = (List.filled(9, lean), tooth)
      for orbit in furthest_orbits { expect_in_sight(now, tooth, orbit) }
    }
  }
}

test "every touch of a whole morning is in sight, whatever the viewer does" (
  seed: Seed,
  habits: List<Habit>,
  right: i16,
  down: i16,
) {
  morning = meddled_with(seed, habits)
  orbit = Orbit {}.dragged(F64(right), F64(down))
  for step in morning.steps {
    expect_in_sight(Instant(morning, F64(step.number) + 0.15), step.touch else continue, orbit)
  }
}
