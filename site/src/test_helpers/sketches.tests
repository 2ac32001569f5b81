// Helpers for reading a sketch back.
import ../drawing/sketch { Mark, Sketch }
import ../drawing/space { Camera, Frame, Pixel, pixel, rectangle, up }
import ../model/viewpoint { Orbit }

// The model as it's first seen, and dragged as far as it goes in each of eight directions.
pub const furthest_orbits: List<Orbit> = [-999.0, 0.0, 999.0].flat_map(right => {
  [-999.0, 0.0, 999.0].map(down => Orbit {}.dragged(right, down))
})

pub fn blank_sketch() -> Sketch {
  Sketch {
    camera: Camera { frame: Frame { origin: up(0.0) }, center: pixel(0.0, 0.0), scale: 1.0 },
  }
}

pub fn words_on(sketch: Sketch) -> List<Text> {
  sketch.marks.filter_map(mark => if mark is :words(text, _, _, _, _) { some(text) } else { none })
}

fn encloses(corners: [Pixel], place: Pixel) -> Bool {
  var crossings = 0
  for i, from in corners {
    to = corners[(i + 1) % corners.size]
    if (from.y > place.y) == (to.y > place.y) { continue }
    if from.mix(to, (place.y - from.y) / (to.y - from.y)).x > place.x { crossings += 1 }
  }

  crossings % 2 == 1
}

fn passes_within(path: [Pixel], place: Pixel, distance: F64) -> Bool {
  for i in 1..path.size {
    (along, offset) = (path[i] - path[i - 1], place - path[i - 1])
    part = (offset.dot(along) / max(along.dot(along), 0.000001)).clamp(0.0, 1.0)
    if (offset - along * part).length() <= distance { return true }
  }

  false
}

pub fn block_around(text: Str, center: Pixel, across: Pixel, down: Pixel) -> List<Pixel> {
  half = 0.3 * F64(text.char_count())
  rectangle(-half, -0.5, half, 0.5).map(it => center + across * it.x + down * it.y)
}

// How much a mark hides of what's under it at this place, from 0 to 1. Words count as a solid
// block.
pub fn opacity_at(mark: Mark, place: Pixel) -> F64 {
  (is_over, color) = match mark {
    :shape(corners, fill, _) => (encloses(corners, place), fill)
    :lines(paths, ink, width) => (paths.any(path => passes_within(path, place, width / 2.0)), ink)
    :ball(center, radius, fill) => ((place - center).length() <= radius, fill)
    :blur(shapes, fill, _) => (shapes.any(corners => encloses(corners, place)), fill)
    :words(text, center, across, down, ink) =>
      (encloses(block_around(text, center, across, down), place), ink)
  }

  if is_over { color.opacity } else { 0.0 }
}
