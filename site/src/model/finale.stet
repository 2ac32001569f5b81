// The countdown, the tooth's fall down the stairs, the flash and the confetti.
import math { pi, tau }
import ../drawing/color { card, graphite, hex, red_pencil }
import ../drawing/easing { ease, hop, ramp, scatter }
import ../drawing/sketch { Sketch }
import ../drawing/space { Area, Camera, Frame, Point, ellipse, pixel, point, rectangle, spread, up }
import ../rules/instant { Instant }
import ../rules/plan { Plan, bar, flight_time, stair_count }
import ../rules/story
import ./colonnade
import ./furniture { flash_lamp }
import ./layout { around, bearing_of, on_stair, plaza }
import ./lettering { shout }

const half_height = colonnade.height / 2.0
const time_to_rest = flight_time + stair_count + 1
const full_leap = 5.0
const countdown_card = flash_lamp + point(-2.1, -0.2, 0.0)  // The band is on the other side.
const confetti_colors = [0xffd75e, 0xe2527a, 0x62aef0, 0xfffdf7, 0x8fd07a]

// Where the tooth hits a stair. It veers across them, toward the middle and past it.
fn landing(plan: Plan, stair: Int) -> Point {
  start = bearing_of(plan.loose)
  finish = 0.14.copysign(-start)
  on_stair(stair, start + (finish - start) * F64(stair) / F64(stair_count))
}

// The point on the ground under the tooth, and how high the tooth is above it. It leaves the row
// with a hop as high as `leap`.
fn flight(plan: Plan, since_pop: F64, leap: F64 = full_leap) -> (Point, F64) {
  bounces = since_pop - F64(flight_time)
  if bounces < 0.0 {
    part = since_pop / F64(flight_time)
    return (
      colonnade.socket(plan.loose).origin.mix(landing(plan, 0), part),
      leap * hop(part, 0.0, 1.0),
    )
  }

  stair = bounces.floor().to_int_clamped(0, stair_count)
  part = min(1.0, bounces - F64(stair))
  to = if stair < stair_count {
    landing(plan, stair + 1)
  } else {
    landing(plan, stair) + point(0.0, 0.0, 0.5)
  }

  (landing(plan, stair).mix(to, part), (1.1 - 0.12 * F64(stair)) * hop(part, 0.0, 1.0))
}

// The fallen tooth's frame, with its origin in the tooth's middle. It cartwheels down, and ends up
// on its back.
fn tumbling(plan: Plan, since_pop: F64, leap: F64 = full_leap) -> Frame {
  (ground, height) = flight(plan, since_pop, leap: leap)
  landed = F64(flight_time + stair_count)
  spin = F64(plan.side.sign) * (0.45 + (2.0 * tau + 0.95) * ramp(since_pop, 0.0, landed + 1.0))
  toppled = ease(since_pop, landed - 0.5, landed + 1.0)
  clearance = half_height - 0.3 * ramp(since_pop, 0.0, 2.0) - 0.65 * toppled
  Frame { origin: ground + up(height + clearance) }.turned(
    0.5 * (since_pop * 1.1).sin() * (1.0 - toppled)
  )
    .bowed(-pi / 2.0 * toppled)
    .rolled(spin)
}

fn feet_of(middle: Frame) -> Frame {
  Frame { ..middle, origin: middle.at(0.0, -half_height, 0.0) }
}

// Where the tooth is on the screen, with enough to spare that four of these a step cover its path.
fn area_of(plan: Plan, middle: Frame, camera: Camera) -> Area {
  corners = colonnade.layers(plan.loose, feet_of(middle))
    .flat_map(layer => layer.map(it => camera.project(it)))
  space.area_around(corners, 0.2 * camera.scale)
}

pub fn resting_area(plan: Plan, camera: Camera) -> Area {
  area_of(plan, tumbling(plan, F64(time_to_rest)), camera)
}

// Whether the tooth would go behind any of these in its first so many steps.
fn goes_behind(overlays: [Area], plan: Plan, camera: Camera, steps: Int, leap: F64) -> Bool {
  spread(0.0, F64(steps), 4 * steps).any(since_pop => {
    tooth = area_of(plan, tumbling(plan, since_pop, leap: leap), camera)
    overlays.any(overlay => overlay.overlaps(tooth))
  })
}

// Whether the tooth is falling, and this would hide it somewhere along the way.
pub fn is_in_the_way(overlay: Area, now: Instant, camera: Camera) -> Bool {
  now.scene() == :drop and goes_behind([overlay], now.plan, camera, time_to_rest, full_leap)
}

// The tooth only leaps as high as it can without going behind the title or the gauge.
fn leap_under(overhangs: [Area], plan: Plan, camera: Camera) -> F64 {
  var leap = full_leap
  while leap > 0.0 and goes_behind(overhangs, plan, camera, flight_time, leap) { leap -= 0.5 }
  leap
}

pub fn draw(edit sketch: Sketch, now: Instant, overhangs: [Area] = []) {
  if story.count(now) is some(number) {
    age = now.since(now.plan.pop() - number * bar)
    shout(edit sketch, "{number}", countdown_card, 1.5, graphite, age, F64(bar))
  }

  if now.lean() is none {
    draw_fallen_tooth(edit sketch, now.plan, now.since(now.plan.pop()), overhangs)
  }

  if 0.0 <= now.since(now.plan.shutter()) < 4.0 {
    draw_flash(edit sketch, now.since(now.plan.shutter()))
  }
}

fn draw_fallen_tooth(edit sketch: Sketch, plan: Plan, since_pop: F64, overhangs: [Area]) {
  beside = around(bearing_of(plan.loose) + 0.47.copysign(bearing_of(plan.loose)), 9.0, 5.0)
  in_sight = lettering.place_below(overhangs, "Pop!", beside, 1.3, sketch.camera)
  shout(edit sketch, "Pop!", in_sight, 1.3, red_pencil, since_pop, 6.0)
  is_leaping = since_pop < F64(flight_time)
  leap = if is_leaping { leap_under(overhangs, plan, sketch.camera) } else { full_leap }
  feet = feet_of(tumbling(plan, since_pop, leap: leap))
  (ground, height) = flight(plan, since_pop, leap: leap)
  sketch.shadows(colonnade.layers(plan.loose, feet), ground.y, 0.4 * ramp(height, 2.5, 0.0), 0.2)
  colonnade.draw_tooth(edit sketch, plan.loose, feet, card, true)
}

fn draw_flash(edit sketch: Sketch, since: F64) {
  glare = ramp(since, 4.0, 0.0)
  star = List.filled_by(24, i => {
    angle = tau * F64(i) / 24.0
    pixel(angle.cos(), angle.sin()) * (if i % 2 == 0 { 2.6 } else { 0.9 }) * glare
  })

  sketch.marks.push(
    :shape(rectangle(0.0, 0.0, 10000.0, 10000.0), card.faded(0.85 * glare * glare), none)
  )
  sketch.shape(
    Frame { ..sketch.camera.frame, origin: flash_lamp }.outline(star),
    hex(0xfff6bf),
    color.brass,
  )
}

pub fn draw_confetti(edit sketch: Sketch, now: Instant) {
  for burst in [now.plan.triumph(), now.plan.triumph() + 8 * bar, now.plan.coda()] {
    if now.since(burst) > 0.0 { draw_burst(edit sketch, burst, now.since(burst)) }
  }
}

// It comes from a hole punch, and stays where it falls.
fn draw_burst(edit sketch: Sketch, burst: Int, since: F64) {
  for piece in 100 * burst..100 * burst + 60 {
    rest = on_stair(piece % 10, 2.5 * (scatter(piece, 1) - 0.5))
    height = max(0.0, 13.0 + 8.0 * scatter(piece, 2) - since * (0.9 + 0.5 * scatter(piece, 3)))
    place = Point { ..rest, y: max(rest.y, plaza) } + point(0.5 * (0.8 * height).sin(), height, 0.0)
    paper = space.lying_at(place).bowed(height * 1.3).turned(height * 0.7)
    sketch.shape(paper.outline(ellipse(0.3, 0.3, 8)), hex(confetti_colors[piece / 10 % 5]))
  }
}
