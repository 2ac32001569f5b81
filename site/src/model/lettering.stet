// Noises that are written on the picture.
import ../drawing/color { Color, card }
import ../drawing/easing { ease, hop }
import ../drawing/sketch { Sketch }
import ../drawing/space { Frame, Point, pixel, rectangle }

// Writes on a slip of card, which springs up when `age` is 0, and is gone by `life`.
pub fn shout(
  edit sketch: Sketch,
  text: Str,
  place: Point,
  height: F64,
  ink: Color,
  age: F64,
  life: F64,
) {
  if age <= 0.0 or age >= life { return }
  size = height * (ease(age, 0.0, 0.4) + 0.2 * hop(age, 0.2, 1.0) - ease(age, life - 0.6, life))
  slip = Frame { ..sketch.camera.frame, origin: place }.rolled(0.09.copysign(place.x))
  half = 0.3 + 0.3 * F64(text.char_count())
  corners = rectangle(-half, -0.68, half, 0.72).map(corner => corner * size)
  sketch.shape(
    slip.outline(corners.map(corner => corner + pixel(0.07, -0.1))),
    color.graphite.faded(0.3),
  )
  sketch.shape(slip.outline(corners), card, ink)
  sketch.words(text, slip, size, ink)
}
