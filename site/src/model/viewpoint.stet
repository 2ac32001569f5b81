// Where the model is seen from.
import ../drawing/easing { ease, hop, ramp }
import ../drawing/space { Area, Camera, Frame, Pixel, pixel, point }
import ../rules/instant { Instant }
import ../rules/plan { bar, flight_time, stair_count }
import ../rules/teeth { Tooth }
import ./colonnade
import ./finale

// How the viewer has turned the model, in radians. It only goes as far as keeps every tooth in
// sight, and keeps the parts in the order that they're drawn in.
pub data Orbit { turn: F64 = 0.0, elevation: F64 = 0.6 }

pub fn Orbit.dragged(self, right: F64, down: F64) -> Orbit {
  Orbit {
    turn: (@turn - right / 400.0).clamp(-0.42, 0.42),
    elevation: (@elevation + down / 400.0).clamp(0.48, 1.0),
  }
}

// The camera closes in for the obsession, and is jolted by mishaps, unless it's held still.
// `overhangs` are what hangs over the top of the picture: the title and the gauge.
pub fn camera(
  now: Instant,
  orbit: Orbit,
  size: Pixel,
  is_still: Bool = false,
  overhangs: [Area] = [],
) -> Camera {
  closeness = if is_still { 0.0 } else { closeness_at(now) }
  scale = min(size.x / (21.5 - 2.5 * closeness), size.y / (16.8 - 2.6 * closeness))
  focus = point(0.0, 0.0, 6.4 + 0.9 * closeness)

  // In a tall window the model sits a little low, clear of the title.
  middle = size / 2.0 + pixel(0.0, 0.2 * max(0.0, size.y - 0.8 * size.x))
  frame = Frame { origin: focus }.turned(orbit.turn).bowed(-orbit.elevation)

  // If the title or the gauge is still in the way, it shrinks toward the foot of the stairs.
  foot = middle + pixel(0.0, 4.0 * scale)
  shrink = shrink_to_clear(overhangs, Camera { frame, center: middle, scale }, foot)
  steady = Camera { frame, center: foot.mix(middle, shrink), scale: scale * shrink }
  shake = if is_still { 0.0 } else { jolt(now) * scale }
  lift = closeness * lift_for_the_fall(now, steady, size.y)
  Camera { ..steady, center: steady.center + pixel(0.0, shake - lift) }
}

// Seen closely from above, the tooth would bounce off the bottom of the picture. This is how far
// the picture has moved up to follow it.
fn lift_for_the_fall(now: Instant, seen_by: Camera, height: F64) -> F64 {
  followed = ease(now.since(now.plan.pop()), F64(flight_time), F64(flight_time + stair_count))
  if followed == 0.0 { return 0.0 }
  lowest = finale.resting_area(now.plan, seen_by).bottom + 0.3 * seen_by.scale
  followed * max(0.0, lowest - height)
}

// What the picture has to be scaled by, around `pivot`, for every crown to pass under or beside
// what hangs over it.
fn shrink_to_clear(overhangs: [Area], seen_by: Camera, pivot: Pixel) -> F64 {
  var shrink = 1.0
  for tooth in 0..teeth.count {
    top = seen_by.project(colonnade.socket(tooth).at(0.0, colonnade.height, 0.0)) - pivot
    for it in overhangs {
      is_left = it.left + it.right < 2.0 * pivot.x
      (room, reach) = if is_left {
        (pivot.x - it.right, -top.x)
      } else {
        (it.left - pivot.x, top.x)
      }

      beside = room / (max(0.0, reach) + 1.2 * seen_by.scale)
      under = (pivot.y - it.bottom) / (max(0.0, -top.y) + 0.7 * seen_by.scale)
      shrink = min(shrink, max(beside, under))
    }
  }

  max(shrink, 0.4)
}

fn closeness_at(now: Instant) -> F64 {
  ease(now.since(now.plan.obsession()), 0.0, F64(3 * bar))
    - ease(now.since(now.plan.shutter()), 0.0, F64(2 * bar))
}

// How far the whole model is knocked down the screen.
fn jolt(now: Instant) -> F64 {
  if now.since_strike(:hiccup) is some(since) { return -0.7 * hop(since, 0.0, 2.0) }
  since = now.since_strike(:sneeze) else now.since_strike(:apple) else return 0.0
  if since < 0.0 { 0.0 } else { 0.3 * (since * 7.0).sin() * ramp(since, 3.0, 0.0) }
}

// The tooth that's drawn at this place on the screen, or else a tooth or the gap that's close by.
pub fn tooth_at(now: Instant, seen_by: Camera, place: Pixel) -> Tooth? {
  if colonnade.tooth_drawn_at(now, seen_by, place) is some(tooth) { return tooth }

  var found: Tooth? = none, least = 1.35 * seen_by.scale
  for tooth in 0..teeth.count {
    distance = (seen_by.project(colonnade.socket(tooth).at(0.0, 1.5, 0.0)) - place).length()
    if distance < least { (found, least) = (tooth, distance) }
  }

  found
}
