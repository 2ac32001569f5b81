// The teeth. Each is cut from thick card, and its two roots make one arch of the colonnade.
import ../drawing/color { Color, card, graphite, hex, red_pencil }
import ../drawing/easing { ramp, scatter }
import ../drawing/sketch { Sketch }
import ../drawing/space { Camera, Frame, Pixel, Point, lying_at, pixel, rectangle }
import ../rules/instant { Instant }
import ../rules/teeth { Tooth }
import ./layout { bearing_of, colonnade_radius }

pub const height = 2.6
pub const thickness = 0.7
const plinth_height = 0.14
const gum = hex(0xf59aa8)
const glow = hex(0xffd75e)

// A leaning tooth tips partly toward the stairs, so that it passes in front of its neighbor.
const lean_heading = 0.5

// The right half of a tooth, from the top of its arch to its widest point.
const root = [
  (0.0, 1.02), (0.13, 0.97), (0.22, 0.82), (0.26, 0.55), (0.3, 0.0), (0.52, 0.0), (0.61, 0.55),
  (0.66, 1.1), (0.76, 1.5), (0.79, 1.95),
]

const molar = silhouette([(0.77, 2.25), (0.66, 2.5), (0.45, 2.6), (0.22, 2.54), (0.0, 2.42)])
const canine = silhouette([(0.76, 2.2), (0.62, 2.42), (0.36, 2.58), (0.14, 2.7), (0.0, 2.73)])
pub const incisor = silhouette([(0.79, 2.34), (0.74, 2.51), (0.6, 2.6), (0.0, 2.62)])

fn silhouette(crown: [(F64, F64)]) -> List<Pixel> {
  half = (root + crown).map(((x, y)) => pixel(x, y))
  half + half[1..half.size - 1].reversed().map(corner => pixel(-corner.x, corner.y))
}

table outline_of(tooth: Tooth) -> List<Pixel> {
  4..=7  => incisor
  3 or 8 => canine
  else   => molar
}

// Where a tooth stands when it's upright. The origin is between its feet.
pub fn socket(tooth: Tooth) -> Frame {
  bearing = bearing_of(tooth)
  Frame { origin: layout.around(bearing, colonnade_radius, plinth_height) }.turned(bearing)
}

pub fn leaning(tooth: Tooth, degrees: F64) -> Frame {
  heading = -lean_heading.copysign(degrees)
  tipped = socket(tooth).turned(heading).rolled(degrees.to_radians()).turned(-heading)

  // It rocks on one root, and the other lifts.
  Frame { ..tipped, origin: tipped.origin + space.up(0.55 * degrees.to_radians().sin().abs()) }
}

// How a tooth stands now, or none if it has left the row.
pub fn stance(now: Instant, tooth: Tooth) -> Frame? {
  if tooth == now.plan.loose { leaning(tooth, try now.lean()) } else { socket(tooth) }
}

// Where the tongue touches a tooth. In the gap, that's lower down and further out.
pub fn contact(now: Instant, tooth: Tooth) -> Point {
  frame = stance(now, tooth) else return socket(tooth).at(0.0, height * 0.7, 0.7)
  frame.at(0.0, height, thickness * 0.5)
}

// The loose tooth leans out in front of the others, so it comes last.
fn back_to_front(now: Instant, camera: Camera) -> List<Int> {
  List.filled_by(teeth.count, tooth => tooth).sorted_by(tooth => {
    (tooth == now.plan.loose, camera.nearness(socket(tooth).origin).ordered_bits())
  })
}

pub fn tooth_drawn_at(now: Instant, camera: Camera, place: Pixel) -> Tooth? {
  for tooth in reverse back_to_front(now, camera) {
    var alone = Sketch { camera }
    draw_tooth(edit alone, tooth, stance(now, tooth) else continue, card, false)
    if alone.covers(place) { return tooth }
  }

  none
}

pub fn draw(edit sketch: Sketch, now: Instant) {
  order = back_to_front(now, sketch.camera)
  for tooth in order { draw_plinth(edit sketch, tooth) }
  outlines = order.flat_map(tooth => stance(now, tooth).map(frame => layers(tooth, frame)) else [])
  sketch.shadows(outlines, 0.0, 0.3, 0.14)
  for tooth in order {
    frame = stance(now, tooth) else continue
    is_loose = tooth == now.plan.loose
    ringing = 1.0 - ramp(now.since_touch(tooth) else 9.0, 0.3, 3.0)
    face = card.mix(if is_loose { hex(0xff8f7a) } else { glow }, 0.75 * ringing)
    draw_tooth(edit sketch, tooth, frame, face, is_loose)
  }

  if now.sprinkle is some(tooth) { draw_sprinkles(edit sketch, now, tooth) }
}

// Some slices through a tooth, which between them cast its shadow.
pub fn layers(tooth: Tooth, frame: Frame) -> List<List<Point>> {
  [-0.5, 0.0, 0.5].map(depth => {
    Frame { ..frame, origin: frame.at(0.0, 0.0, depth * thickness) }.outline(outline_of(tooth))
  })
}

// Two dabs of glue show on a plinth that has lost its tooth.
fn draw_plinth(edit sketch: Sketch, tooth: Tooth) {
  top = lying_at(socket(tooth).origin).rolled(-bearing_of(tooth))
  sketch.slab(top, rectangle(-0.76, -0.55, 0.76, 0.55), plinth_height, gum, gum)
  for left in [-0.54, 0.28] {
    sketch.shape(top.outline(rectangle(left, -0.33, left + 0.26, 0.33)), hex(0xb8455f))
  }
}

pub fn draw_tooth(edit sketch: Sketch, tooth: Tooth, frame: Frame, face: Color, is_loose: Bool) {
  front = Frame { ..frame, origin: frame.at(0.0, 0.0, thickness / 2.0) }
  sketch.slab(front, outline_of(tooth), thickness, face, face)
  if not sketch.camera.sees(front.origin, front.front) { return }

  if is_loose {
    edge = front.outline(outline_of(tooth))
    sketch.line(edge + [edge[0]], red_pencil.faded(0.85), 0.045)
  }

  ink = if is_loose { red_pencil } else { graphite.faded(0.6) }
  cornice = [1.16, 1.26].map(y => front.outline([pixel(-0.67, y), pixel(0.67, y)]))
  sketch.lines(cornice, graphite.faded(0.22), 0.022)
  sketch.words(teeth.name(tooth), Frame { ..front, origin: front.at(0.0, 1.9, 0.0) }, 0.52, ink)
}

// They lie on top of a tooth, or on its plinth once it has gone.
fn draw_sprinkles(edit sketch: Sketch, now: Instant, tooth: Tooth) {
  heap = stance(now, tooth)?.at(0.0, height, 0.0) else socket(tooth).origin
  for i in 0..12 {
    place = heap + space.point(scatter(i, 1) - 0.5, 0.035 * F64(i), 0.5 * scatter(i, 2) - 0.25)
    strand = Frame { origin: place }.rolled(2.1 * F64(i))
    sugar = hex([0x1fb6ff, 0xffc61a, 0x3fc44f, 0xb45cff][i % 4])
    sketch.line([strand.at(-0.14, 0.0, 0.0), strand.at(0.14, 0.0, 0.0)], sugar, 0.13)
  }
}
