// What stands on the plaza besides people: the trees, and the photographer's camera.
import ../drawing/color { basswood, brass, card, graphite, hex }
import ../drawing/easing { scatter }
import ../drawing/sketch { Sketch, shadow_of }
import ../drawing/space { Frame, Point, ellipse, pixel, point, rectangle, up }
import ./layout { plaza }

const trees = [
  (-12.0, 0.6, 1.8), (-13.3, 2.6, 2.2), (12.2, 1.4, 1.9), (13.3, 4.0, 2.2), (-13.4, 12.2, 2.3),
  (-12.0, 13.9, 1.7),
]

const tripod = point(5.7, plaza, 13.9)
pub const flash_lamp = tripod + point(0.15, 2.75, 0.0)

// Each tree is a cluster of foam balls on a dowel.
pub fn draw_trees(edit sketch: Sketch) {
  var outlines = List<List<Point>>()
  for (x, z, height) in trees {
    upright = Frame { origin: point(x, plaza, z) }.turned(-0.6)
    outlines.push(upright.outline(ellipse(1.3, 0.9, 10).map(it => it + pixel(0.0, 0.3 * height))))
  }

  sketch.shadows(outlines, plaza, 0.25, 0.35)
  for index, (x, z, height) in trees {
    top = point(x, plaza + height, z)
    sketch.line([point(x, plaza, z), top], basswood.lit(0.1), 0.1)
    for ball in 0..9 {
      angle = 2.4 * F64(ball + index)
      offset = point(angle.cos(), angle.sin() * 1.2, 0.0)
        * (0.24 * height * (1.0 - F64(ball) / 9.0).sqrt())
      sketch.ball(top + offset, 0.3 + 0.14 * scatter(ball, index), hex(0xe3ecd0))
    }
  }
}

pub fn draw_camera(edit sketch: Sketch) {
  head = tripod + up(1.35)
  feet = [point(-0.55, 0.0, 0.3), point(0.5, 0.0, 0.45), point(0.1, 0.0, -0.55)]
  for foot in feet {
    sketch.line([tripod + foot, shadow_of(head, plaza)], graphite.faded(0.12), 0.08)
    sketch.line([tripod + foot, head], hex(0x8a5a34), 0.07)
  }

  // It points at the teeth, so the viewer sees it from behind.
  back = Frame { origin: head + up(0.35) }.turned(0.85)
  lens = Frame { ..back, origin: back.at(0.0, 0.0, -0.6) }
  sketch.slab(lens, ellipse(0.42, 0.42, 10), 0.35, brass, brass)
  for fold in reverse 0..4 {
    half = 0.36 - 0.035 * F64(fold)
    leather = graphite.mix(card, 0.18 * F64(fold % 2))
    bellows = Frame { ..back, origin: back.at(0.0, 0.0, -0.15 * F64(fold)) }
    sketch.slab(bellows, rectangle(-half, -half, half, half), 0.15, leather, leather)
  }

  body = Frame { ..back, origin: back.at(0.0, 0.0, 0.3) }
  sketch.slab(body, rectangle(-0.42, -0.4, 0.42, 0.42), 0.3, hex(0x9a5f34), hex(0xb87a45))
  sketch.line([body.at(0.0, 0.42, -0.15), flash_lamp], graphite, 0.05)
  sketch.ball(flash_lamp, 0.27, hex(0xe8ecf2))
}
