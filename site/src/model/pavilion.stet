// The lips. The upper one is a wall of layered card, and the lower one is a flight of stairs.
import math { pi }
import ../drawing/color { brass, card, graphite, hex }
import ../drawing/sketch { Sketch }
import ../drawing/space { Frame, Pixel, Point, lying_at, pixel, point, rectangle, spread, up }
import ../rules/plan { stair_count }
import ./layout { colonnade_radius, plaza, stair_height, wall_z }

// The card has a pink core, which shows wherever it's cut.
const core = hex(0xffc9c9)
const blush = hex(0xf0c2b8)
const throat = hex(0x5a2238)
const wall_layers = 4
const wall = Frame { origin: point(0.0, 0.0, wall_z) }

pub fn draw(edit sketch: Sketch) {
  back = Frame { origin: point(0.0, 0.0, wall_z - 1.0) }
  sketch.shadows([back.outline(upper_lip(0))], plaza, 0.3, 0.5)
  for stair in reverse 0..stair_count { draw_stair(edit sketch, stair) }
  draw_court(edit sketch)
  for layer in 0..wall_layers {
    origin = point(0.0, 0.0, wall_z - 0.3 * F64(wall_layers - 1 - layer))
    sketch.slab(Frame { origin }, upper_lip(layer), 0.3, card, core)
  }

  draw_windows(edit sketch)
  draw_doorway(edit sketch)
}

fn draw_stair(edit sketch: Sketch, stair: Int) {
  edge = spread(-pi / 2.0, pi / 2.0, 28).map(bearing => layout.stair_edge(stair, bearing))
  if stair == stair_count - 1 {
    sketch.shadows([edge.map(it => it - up(stair_height))], plaza, 0.6, 0.3)
  }

  sketch.slab(lying_at(up(edge[0].y)), edge.map(it => pixel(it.x, -it.z)), stair_height, card, core)
}

// The floor of the mouth, with the setting-out lines still on it.
fn draw_court(edit sketch: Sketch) {
  sketch.shape(curve(colonnade_radius + 0.6), blush, blush.lit(0.6))
  spokes = spread(-1.302, 1.302, 14)
    .map(bearing => spread(4.8, 9.6, 1).map(radius => layout.around(bearing, radius, 0.0)))
  sketch.lines(spokes + [curve(4.8), curve(7.2)], graphite.faded(0.13), 0.025)
}

// An arc on the terrace, from wall to wall.
fn curve(radius: F64) -> List<Point> {
  reach = (wall_z / radius).acos()
  spread(-reach, reach, 36).map(bearing => layout.around(bearing, radius, 0.0))
}

// A Cupid's bow. Each layer is a little smaller than the one behind it.
fn upper_lip(layer: Int) -> List<Pixel> {
  half_width = 10.3 - 0.2 * F64(layer)
  height = 5.7 - 0.42 * F64(layer)
  spread(1.0, -1.0, 48).map(across => {
    fullness = max(0.0, (across * pi / 2.0).cos()).pow(1.15)
    dip = 0.2 * (-across * across * 60.0).exp()
    pixel(across * half_width, height * (fullness - dip * (1.0 - 0.12 * F64(layer))))
  })
}

fn draw_windows(edit sketch: Sketch) {
  for side in [-1.0, 1.0] {
    for i, height in [2.3, 1.85, 1.35, 0.85] {
      frame = Frame { origin: wall.at(side * (3.35 + 1.05 * F64(i)), 0.0, 0.0) }
      sketch.shape(frame.outline(archway(0.3, height)), core.lit(0.55), core.lit(0.1))
      sketch.shape(
        frame.outline(archway(0.24, height).map(it => it + pixel(-0.06, 0.0))),
        throat.mix(core, 0.25),
      )
    }
  }

  sketch.shadows([lying_at(wall.origin).outline(rectangle(-9.4, -0.25, 9.4, 0.0))], 0.0, 0.35, 0.4)
}

// A round arch on upright sides.
fn archway(radius: F64, sides: F64) -> List<Pixel> {
  arch = spread(0.0, pi, 16).map(angle => pixel(radius * angle.cos(), sides + radius * angle.sin()))
  [pixel(radius, 0.0)] + arch + [pixel(-radius, 0.0)]
}

// The tongue comes out of here, under a school bell that hangs where the uvula would.
fn draw_doorway(edit sketch: Sketch) {
  sketch.shape(wall.outline(archway(2.3, 1.0)), throat, core.lit(0.5))

  bell = [(0.1, 3.05), (0.2, 2.92), (0.24, 2.62), (0.38, 2.46)]
  sides = bell.map(((x, y)) => pixel(x, y)) + bell.reversed().map(((x, y)) => pixel(-x, y))
  sketch.line([wall.at(0.0, 3.28, 0.0), wall.at(0.0, 2.5, 0.0)], brass.lit(0.3), 0.05)
  sketch.ball(wall.at(0.0, 2.42, 0.0), 0.09, brass.lit(0.5))
  sketch.shape(wall.outline(sides), brass, brass.lit(0.3))
}
