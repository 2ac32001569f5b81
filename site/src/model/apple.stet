// The apple, which comes in on a thread like a wrecking ball.
import math { pi, tau }
import ../drawing/color { graphite, hex, red_pencil }
import ../drawing/easing { ease, hop, ramp, scatter }
import ../drawing/sketch { Sketch }
import ../drawing/space { Frame, Point, ellipse, lying_at, pixel, point, spread, up }
import ./layout { plaza, wall_z }
import ./lettering { shout }

const peel = hex(0xe0392f)
const flesh = hex(0xfff3c9)
const thread_length = 12.0
const leaf = [(0.05, 0.45), (0.7, 0.35), (1.25, 0.7), (1.55, 1.25), (0.85, 1.25), (0.3, 0.95)]

// It strikes `target` from one side when `since` is 0, and stays high until the tongue has ducked.
pub fn swing(edit sketch: Sketch, target: Point, side: F64, since: F64) {
  angle = 0.42 * (ramp(since, -3.5, 0.0) * pi / 2.0).cos() + 0.25 * hop(since, 0.0, 7.0)
  lowering = 8.0 * ease(since, -9.0, -12.0) + 4.8 * ease(since, -1.0, -4.5)
  hoist = lowering + 14.0 * ease(since, 3.5, 6.0)
  pivot = target + point(side * 1.7, thread_length + hoist + 0.3, 1.0)
  center = pivot + point(side * angle.sin(), -angle.cos(), 0.0) * thread_length
  shadow = lying_at(Point { ..center, y: 0.0 }).outline(ellipse(3.4, 3.0, 12))
  sketch.shadows([shadow], -0.4, 0.3 * ramp(hoist, 8.0, 0.0), 0.7)
  draw_whole(edit sketch, center)
  sketch.line([center + up(2.2), pivot + (pivot - center)], graphite, 0.035)
  if since < 0.0 { return }

  draw_bite(edit sketch, Frame {
    ..sketch.camera.frame,
    origin: center + point(-side * 0.95, -0.5, 0.0),
  })

  draw_crumbs(edit sketch, target, since)
  shout(edit sketch, "Crunch!", point(-side * 3.0, 3.4, wall_z), 1.2, red_pencil, since, 5.5)
}

// It's a contour model, stacked up from slices.
fn draw_whole(edit sketch: Sketch, center: Point) {
  for layer, width in [1.7, 2.5, 3.04, 3.44, 3.72, 3.9, 3.96, 3.9, 3.7, 3.3, 2.6] {
    slice = lying_at(center + up(0.3 * F64(layer) - 1.5))
    edge = peel.lit(1.0 - 0.15 * F64(layer % 2))
    sketch.slab(slice, ellipse(width, width, 28), 0.3, peel.mix(flesh, 0.22), edge)
  }

  top = Frame { origin: center + up(1.5) }
  sketch.shape(lying_at(top.origin).outline(ellipse(0.9, 0.9, 12)), peel.lit(0.1))
  sketch.line([top.origin, top.at(0.08, 0.4, 0.0), top.at(0.0, 0.8, 0.0)], hex(0x6b4426), 0.15)
  sketch.shape(leaf.map(((x, y)) => top.at(x, y, 0.0)), hex(0x7fb551), hex(0x4c7d33))
}

fn draw_bite(edit sketch: Sketch, frame: Frame) {
  scallops = spread(0.0, tau, 48).map(angle => {
    pixel(0.85 * angle.cos(), angle.sin()) * (0.85 + 0.2 * (4.0 * angle).sin().abs())
  })

  sketch.shape(frame.outline(scallops), flesh, peel.lit(0.2))
  sketch.shape(frame.outline(scallops.map(corner => corner * 0.62)), hex(0xf3dfa2))
}

fn draw_crumbs(edit sketch: Sketch, from: Point, since: F64) {
  for crumb in 0..14 {
    speed = point(scatter(crumb, 1) - 0.5, 0.3 + scatter(crumb, 2), 0.5 * scatter(crumb, 3)) * 1.6
    place = from + speed * since - up(0.5 * since * since)
    if place.y > plaza { sketch.ball(place, 0.07 + 0.1 * scatter(crumb, 4), flesh) }
  }
}
