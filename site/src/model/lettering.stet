// Noises that are written on the picture.
import ../drawing/color { Color, card }
import ../drawing/easing { ease, hop }
import ../drawing/sketch { Sketch }
import ../drawing/space { Area, Camera, Frame, Point, pixel, rectangle }

const tilt = 0.09
const half_height = 0.72
const overshoot = 0.2

fn half_width(text: Str) -> F64 { 0.3 + 0.3 * F64(text.char_count()) }

// Moves a slip's place down the screen, as far as it takes to be on it, and clear of `overhangs`.
pub fn place_below(
  overhangs: [Area],
  text: Str,
  place: Point,
  height: F64,
  camera: Camera,
) -> Point {
  (middle, scale) = (camera.project(place), camera.scale_at(place))
  half = pixel(half_width(text), half_height)
  reach = (half + pixel(half.y, half.x) * tilt) * (height * (1.0 + overshoot) * scale)
  top = middle.y - reach.y
  var drop = max(0.0, -top)
  for it in overhangs {
    if it.left < middle.x + reach.x and middle.x - reach.x < it.right {
      drop = max(drop, it.bottom - top)
    }
  }

  place - camera.frame.up * (drop / scale)
}

// Writes on a slip of card, which springs up when `age` is 0, and is gone by `life`.
pub fn shout(
  edit sketch: Sketch,
  text: Str,
  place: Point,
  height: F64,
  ink: Color,
  age: F64,
  life: F64,
) {
  if age <= 0.0 or age >= life { return }
  size =
    height * (ease(age, 0.0, 0.4) + overshoot * hop(age, 0.2, 1.0) - ease(age, life - 0.6, life))
  slip = Frame { ..sketch.camera.frame, origin: place }.rolled(tilt.copysign(place.x))
  half = half_width(text)
  corners = rectangle(-half, -0.68, half, half_height).map(corner => corner * size)
  sketch.shape(
    slip.outline(corners.map(corner => corner + pixel(0.07, -0.1))),
    color.graphite.faded(0.3),
  )
  sketch.shape(slip.outline(corners), card, ink)
  sketch.words(text, slip, size, ink)
}
