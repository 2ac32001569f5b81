// A scale figure. It's drawn flat and facing the camera, in units of its own height.
import ../drawing/color { Color, basswood, brass, card, graphite, hex, red_pencil }
import ../drawing/sketch { Sketch, shadow_of }
import ../drawing/space { Camera, Frame, Pixel, Point, ellipse, pixel, rectangle, up }

pub type Hat = bare | shako | hard_hat | beret
pub type Gear = nothing | satchel | clipboard | tuba | horn | drum | cymbals

pub data Figure {
  feet: Point,
  height: F64,
  coat: Color,
  hat: Hat = :bare,
  gear: Gear = :nothing,
  left_hand: Pixel = pixel(-0.17, 0.42),
  right_hand: Pixel = pixel(0.17, 0.42),
  stride: F64 = 0.0,  // At -1 the left knee is up, and at 1 the right.
  tilt: F64 = 0.0,
  jump: F64 = 0.0,
}

const torso = [
  pixel(-0.125, 0.36), pixel(0.125, 0.36), pixel(0.1, 0.76), pixel(0.0, 0.79), pixel(-0.1, 0.76),
]

fn Figure.frame(self, camera: Camera) -> Frame {
  Frame {
    origin: @feet + up(@jump),
    right: camera.frame.right * @height,
    up: camera.frame.up * @height,
  }.rolled(@tilt)
}

pub fn Figure.draw_shadow(self, edit sketch: Sketch) {
  upright = Frame { origin: @feet + up(@jump) }.turned(-0.6).rolled(@tilt)
  outline = oval(upright, pixel(0.0, 0.4 * @height), 0.32 * @height, @height)
  sketch.shape(outline.map(place => shadow_of(place, @feet.y)), graphite.faded(0.16))
}

pub fn Figure.draw(self, edit sketch: Sketch) {
  body = @frame(sketch.camera)
  hips = pixel(0.0, 0.45)
  feet = [
    pixel(-0.075, 0.03 + 0.13 * max(0.0, -@stride)),
    pixel(0.075, 0.03 + 0.13 * max(0.0, @stride)),
  ]
  sketch.line(
    body.outline([feet[0], hips - pixel(0.05, 0.0), hips + pixel(0.05, 0.0), feet[1]]),
    @coat.mix(graphite, 0.5),
    0.085 * @height,
  )
  sketch.line(
    body.outline([@left_hand, pixel(-0.1, 0.73), pixel(0.1, 0.73), @right_hand]),
    @coat.lit(0.6),
    0.07 * @height,
  )
  sketch.shape(body.outline(torso), @coat, @coat.lit(0.3))
  sketch.ball(body.at(0.0, 0.89, 0.0), 0.115 * @height, basswood)
  @draw_hat(edit sketch, body)
  @draw_gear(edit sketch, body)
}

fn Figure.draw_hat(self, edit sketch: Sketch, body: Frame) {
  match @hat {
    :bare => {}
    :shako => {
      sketch.shape(body.outline(rectangle(-0.1, 0.94, 0.1, 1.16)), @coat)
      sketch.line([body.at(0.0, 1.14, 0.0), body.at(0.02, 1.28, 0.0)], card, 0.08)
    }
    :hard_hat =>
      sketch.shape(oval(body, pixel(0.0, 0.97), 0.28, 0.14), hex(0xffd23e), brass.lit(0.0))
    :beret => sketch.shape(oval(body, pixel(0.03, 0.98), 0.32, 0.11), red_pencil)
  }
}

fn Figure.draw_gear(self, edit sketch: Sketch, body: Frame) {
  match @gear {
    :nothing => {}
    :satchel => sketch.shape(body.outline(rectangle(-0.26, 0.26, -0.06, 0.43)), hex(0xa8683a))
    :clipboard => sketch.shape(body.outline(rectangle(0.08, 0.48, 0.26, 0.7)), card, graphite)
    :tuba => {
      sketch.line(
        body.outline([pixel(-0.1, 0.7), pixel(-0.1, 0.48), pixel(0.12, 0.46), pixel(0.22, 1.0)]),
        brass,
        0.15,
      )
      draw_bell(edit sketch, body, pixel(0.24, 1.14), 0.5)
    }
    :horn => {
      sketch.line(body.outline([pixel(-0.05, 0.85), pixel(-0.4, 0.88)]), brass, 0.08)
      draw_bell(edit sketch, body, pixel(-0.43, 0.89), 0.22)
    }
    :drum => {
      sketch.shape(oval(body, pixel(-0.06, 0.46), 0.56, 0.56), hex(0x27406e))
      sketch.shape(oval(body, pixel(-0.09, 0.45), 0.45, 0.47), card, brass)
    }
    :cymbals => {
      for hand in [@left_hand, @right_hand] {
        sketch.shape(oval(body, hand, 0.11, 0.36), brass, brass.lit(0.0))
      }
    }
  }
}

fn draw_bell(edit sketch: Sketch, body: Frame, center: Pixel, size: F64) {
  sketch.shape(oval(body, center, size * 0.9, size), brass, brass.lit(0.0))
  sketch.shape(oval(body, center, size * 0.45, size * 0.55), hex(0x8a6420))
}

fn oval(body: Frame, center: Pixel, width: F64, height: F64) -> List<Point> {
  body.outline(ellipse(width, height, 14).map(corner => corner + center))
}
