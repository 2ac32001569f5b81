// The tongue, which is a strip of felt with a blanket stitch around it.
import ../drawing/color { felt, hex }
import ../drawing/easing { ease, hop, ramp, scatter }
import ../drawing/sketch { Sketch, light_on }
import ../drawing/space { Point, point, spread, up }
import ../rules/instant { Instant }
import ../rules/morning { Step }
import ./colonnade
import ./layout { wall_z }

const root = point(0.0, 1.2, wall_z)
const at_rest = point(0.0, 1.9, 6.0)
const thickness = 0.2
const slices = 30
const underside = hex(0xa62f56)
const thread = hex(0xffe3dc)

// A cut across the tongue. `half` goes from its middle to its right edge.
data Rib { middle: Point, half: Point }

// Where the tip is. It lands on a tooth just as that tooth's step begins, and stays a moment.
pub fn tip(now: Instant) -> Point {
  (from, to) = (pose(now, now.step), pose(now, now.next))
  lift = min(0.9, 0.2 * (to - from).length()) + (if now.next.touch is none { 0.0 } else { 0.35 })
  from.mix(to, ease(now.fraction(), 0.3, 1.0)) + up(lift * hop(now.fraction(), 0.3, 1.0))
}

// Where the tip is as a step begins. It presses for most of a note, and then lifts for the next.
fn pose(now: Instant, step: Step) -> Point {
  if step.touch is some(tooth) { return colonnade.contact(now, tooth) }
  if step.mishap is some(underway) and underway.scares_tongue() { return resting(now) }
  touched = now.recent.last_where(earlier => earlier.touch is not none) else return resting(now)
  place = colonnade.contact(now, touched.touch else panic("it was chosen for its touch"))
  steps_left = touched.number + touched.slot.length - step.number
  if steps_left < 0 { return resting(now) }
  if steps_left > 1 { place } else { place + up(0.6) }
}

// It wags in time while it waits.
fn resting(now: Instant) -> Point { at_rest + point(0.7 * (now.time * 1.047).sin(), 0.0, 0.0) }

// The tongue leaves the doorway head on, and curves around to meet its tooth squarely.
fn ribs(end: Point) -> List<Rib> {
  outward = Point { ..end, y: 0.0 }.normalize_or_zero()
  reach = (end - root).length()
  first = root + point(0.0, 0.11, 0.42) * reach
  second = end + (up(0.13) - outward * 0.3) * reach
  spread(0.0, 1.0, slices).map(even => {
    // The ribs crowd toward the tip, to keep it round.
    along = 1.0 - (1.0 - even).pow(1.7)
    between = first.mix(second, along)
    from = root.mix(first, along).mix(between, along)
    to = between.mix(second.mix(end, along), along)
    width = (1.85 - 0.85 * along) * (1.0 - ramp(along, 0.78, 1.0).powi(2)).sqrt()
    Rib { middle: from.mix(to, along), half: up(1.0).cross(to - from).normalize_or_zero() * width }
  })
}

// `across` is from -1 at the left edge to 1 at the right, which both droop a little.
fn Rib.at(self, across: F64) -> Point {
  @middle + @half * across - up(0.14 * @half.length() * across * across)
}

fn outline(body: [Rib], from: F64, to: F64) -> List<Point> {
  body.map(rib => rib.at(from)) + body.reversed().map(rib => rib.at(to))
}

pub fn draw_shadow(edit sketch: Sketch, end: Point) {
  // The sun is taken to be higher for this one, or the shadow would run up the wall.
  lowered = outline(ribs(end), -1.0, 1.0).map(it => Point { ..it, y: (it.y - root.y + 0.25) * 0.4 })
  sketch.shadows([lowered], 0.0, 0.36, 0.4)
}

pub fn draw(edit sketch: Sketch, end: Point) {
  body = ribs(end)
  rim = outline(body[3..], -1.0, 1.0)
  sketch.shape(rim.map(place => place - up(thickness)), underside, underside)
  sketch.line(rim.map(place => place - up(thickness / 2.0)), underside, 0.1)
  for i in 1..body.size {
    (back, front) = (body[i - 1], body[i])
    light = light_on((front.middle - back.middle).cross(back.half))
    fill = hex(0x5a2238).mix(felt.lit(light), ease(F64(i), 0.0, 8.0))
    sketch.shape(
      spread(-1.0, 1.0, 4).map(it => back.at(it)) + spread(1.0, -1.0, 4).map(it => front.at(it)),
      fill,
      fill,
    )
  }

  draw_fibers(edit sketch, body)
  draw_stitches(edit sketch, body)
}

fn draw_fibers(edit sketch: Sketch, body: [Rib]) {
  for shade, ink in [thread.faded(0.22), underside.faded(0.3)] {
    fibers = List.filled_by(170, i => fiber(body, 1000 * shade + i))
    sketch.lines(fibers, ink, 0.022)
  }
}

fn fiber(body: [Rib], index: Int) -> List<Point> {
  rib = 1 + (scatter(index, 1).pow(1.5) * F64(slices - 1)).to_int_clamped(0, slices - 2)
  across = 2.04 * scatter(index, 2) - 1.02
  start = body[rib].at(across).mix(body[rib + 1].at(across), scatter(index, 3))
  [start, start + point(scatter(index, 4) - 0.5, 0.2, scatter(index, 5) - 0.5) * 0.26]
}

fn draw_stitches(edit sketch: Sketch, body: [Rib]) {
  sketch.line(body[1..slices - 9].map(rib => rib.middle), underside.faded(0.6), 0.1)
  var stitches = List<List<Point>>()
  for i in 4..slices - 1 {
    rib = body[i]
    if i < slices - 11 and i % 2 == 0 { stitches.push([rib.middle, body[i + 1].middle]) }
    if (i < 10 or i > 18) and i % 2 == 1 { continue }
    toward = body[min(i, slices - 10)].middle
    for edge in [rib.at(-1.0), rib.at(1.0)] {
      stitches.push([
        edge - up(thickness * 0.7),
        edge,
        edge + (toward - edge).normalize_or_zero() * 0.22,
      ])
    }
  }

  sketch.lines(stitches, thread.faded(0.9), 0.04)
}
