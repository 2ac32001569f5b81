// The mishaps, as the model maker would stage them. `since` is how many steps ago one struck, from
// -12 as it begins to 6 as it ends.
import math { tau }
import ../drawing/color { graphite, hex, red_pencil }
import ../drawing/easing { ease, hop, ramp, scatter }
import ../drawing/sketch { Sketch }
import ../drawing/space { Point, point, spread, up }
import ../rules/instant { Instant }
import ../rules/mishaps { Mishap }
import ./apple
import ./colonnade
import ./layout { around, plaza, wall_z }
import ./lettering { shout }

const doorway = point(0.0, 2.2, wall_z)

// The apple and the plane are big enough to hide a touch, so they keep behind the teeth until the
// tongue has ducked.
pub fn is_upstage(now: Instant) -> Bool {
  underway = now.step.mishap else return false
  underway.mishap is :apple | :paper_plane and not underway.scares_tongue()
}

pub fn draw(edit sketch: Sketch, now: Instant) {
  target = colonnade.socket(now.plan.loose).at(0.0, 2.0, 0.5)

  // Things strike from the side that the tooth leans away from.
  side = -F64(now.plan.side.sign)
  for mishap in Mishap.all {
    since = now.since_strike(mishap) else continue
    match mishap {
      :apple => apple.swing(edit sketch, target, side, since)
      :sneeze => draw_sneeze(edit sketch, since)
      :hiccup => draw_hiccup(edit sketch, since)
      :paper_plane => fly_plane(edit sketch, target, since)
    }
  }
}

// Chalk dust is drawn in at the doorway, and comes out again all at once.
fn draw_sneeze(edit sketch: Sketch, since: F64) {
  var streaks = List<List<Point>>()
  for mote in 0..70 {
    far = around(
      2.8 * (scatter(mote, 1) - 0.5),
      10.0 + 8.0 * scatter(mote, 2),
      7.0 * scatter(mote, 3),
    )
    out = if since < 0.0 {
      1.0 - 0.45 * ease(since, -9.0, -6.5) - 0.53 * ease(since, -4.0, -0.5)
    } else {
      (since / 3.0).sqrt()
    }

    size = (0.05 + 0.1 * scatter(mote, 4)) * (ramp(since, -12.0, -10.0) - ramp(since, 3.0, 6.0))
    sketch.ball(
      doorway.mix(far, out) + up(0.15 * (since + F64(mote)).sin()),
      size,
      hex([0xfff0a0, 0xb9dcff, 0xffffff][mote % 3]),
    )
    if since > 0.0 {
      streaks.push([doorway.mix(far, out * ramp(since, -1.0, 4.0)), doorway.mix(far, out)])
    }
  }

  sketch.lines(streaks, graphite.faded(0.5 * ramp(since, 4.0, 1.0)), 0.035)
  shout(edit sketch, "Ah…", point(-4.4, 3.4, wall_z), 0.7, graphite, since + 9.0, 9.0)
  shout(edit sketch, "Aah…", point(4.8, 3.6, wall_z), 0.95, graphite, since + 4.0, 4.0)
  shout(edit sketch, "Choo!", point(-0.1, 3.6, wall_z), 1.7, red_pencil, since, 5.5)
}

// Bubbles of milk drift out from under the bell.
fn draw_hiccup(edit sketch: Sketch, since: F64) {
  for bubble in 0..12 {
    age = since + 9.0 - 2.0 * F64(bubble / 3)
    if age < 0.0 or since > 0.0 { continue }
    drift = point(1.5 * (scatter(bubble, 1) - 0.5), 0.2 + 0.25 * scatter(bubble, 2), 0.0) * age
    sketch.ball(
      doorway + drift,
      (0.2 + 0.3 * scatter(bubble, 3)) * ease(age, 0.0, 1.0),
      hex(0xd9f0ff).faded(0.85),
    )
  }

  shout(edit sketch, "Hic!", point(0.1, 3.6, wall_z), 1.4, red_pencil, since, 5.5)
}

// It leaves the queue, loops the loop, hits the tooth and drops.
fn plane_at(target: Point, since: F64) -> Point {
  if since > 0.0 {
    return target + point(-0.25 * since, -min(2.1, 0.3 * since * since), 0.3 * since)
  }

  looped = tau * ease(since, -8.5, -2.0)
  around(-0.9, 13.0, plaza + 1.0).mix(target, ramp(since, -12.0, 0.0))
    + up(3.0 * hop(since, -12.0, 0.0))
    + point(looped.sin(), 1.0 - looped.cos(), 0.0) * 1.9
}

fn fly_plane(edit sketch: Sketch, target: Point, since: F64) {
  var trail = List<List<Point>>()
  for time in spread(-12.0, -0.2, 50) {
    if time < since - 0.6 {
      trail.push([plane_at(target, time), plane_at(target, time + 0.1)])
    }
  }

  sketch.lines(trail, graphite.faded(0.7 * ramp(since, 5.0, 1.0)), 0.04)
  nose = plane_at(target, since)
  size = ramp(since, -12.0, -11.0) - ramp(since, 5.0, 6.0)
  back = (plane_at(target, since - 0.1) - nose).normalize_or_zero() * size
  (tail, wing) = (nose + back * 2.1, point(0.0, 0.0, size))
  paper = hex(0xbfe0ff)
  for corner in [tail - wing, tail - back.cross(wing) * 0.75, tail + wing * 0.8] {
    sketch.shape([nose, corner, tail - back * 0.2], paper, graphite)
  }

  shout(edit sketch, "Tock!", target + point(2.6, 3.0, 0.0), 0.9, red_pencil, since, 5.5)
}
