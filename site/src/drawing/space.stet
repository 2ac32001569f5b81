// In the model, x runs to the right, y up and z toward the viewer. On the screen, y runs down.
import math { tau }
import vectors

pub type Point = vectors.Vec3<F64>
pub type Pixel = vectors.Vec2<F64>

pub fn point(x: F64, y: F64, z: F64) -> Point { vectors.vec3(x, y, z) }
pub fn pixel(x: F64, y: F64) -> Pixel { vectors.vec2(x, y) }
pub fn up(height: F64) -> Point { point(0.0, height, 0.0) }

// An origin and three axes, for placing a part that was drawn up by itself.
pub data Frame {
  origin: Point,
  right: Point = point(1.0, 0.0, 0.0),
  up: Point = point(0.0, 1.0, 0.0),
  front: Point = point(0.0, 0.0, 1.0),
}

pub fn Frame.at(self, x: F64, y: F64, z: F64) -> Point {
  @origin + @right * x + @up * y + @front * z
}

pub fn Frame.outline(self, corners: [Pixel]) -> List<Point> {
  corners.map(corner => @at(corner.x, corner.y, 0.0))
}

// A frame for something that lies flat, with its front to the sky.
pub fn lying_at(origin: Point) -> Frame {
  Frame { origin, up: point(0.0, 0.0, -1.0), front: up(1.0) }
}

// Swings the front toward the right. Angles are in radians.
pub fn Frame.turned(self, angle: F64) -> Frame {
  (front, right) = rotated(@front, @right, angle)
  Frame { ..self, front, right }
}

// Tips the top toward the right.
pub fn Frame.rolled(self, angle: F64) -> Frame {
  (top, right) = rotated(@up, @right, angle)
  Frame { ..self, up: top, right }
}

// Tips the top toward the front.
pub fn Frame.bowed(self, angle: F64) -> Frame {
  (top, front) = rotated(@up, @front, angle)
  Frame { ..self, up: top, front }
}

fn rotated(from: Point, toward: Point, angle: F64) -> (Point, Point) {
  (cos, sin) = (angle.cos(), angle.sin())
  (from * cos + toward * sin, toward * cos - from * sin)
}

const camera_distance = 80.0

// The camera looks at its frame's origin, from the front. That point is drawn at `center`, where a
// unit is `scale` pixels long.
pub data Camera { frame: Frame, center: Pixel, scale: F64 }

pub fn Camera.nearness(self, place: Point) -> F64 { (place - @frame.origin).dot(@frame.front) }

pub fn Camera.scale_at(self, place: Point) -> F64 {
  @scale * camera_distance / (camera_distance - @nearness(place))
}

pub fn Camera.project(self, place: Point) -> Pixel {
  offset = place - @frame.origin
  @center + pixel(offset.dot(@frame.right), -offset.dot(@frame.up)) * @scale_at(place)
}

// Whether it sees the outside of a surface that faces along `normal`.
pub fn Camera.sees(self, place: Point, normal: Point) -> Bool {
  (@frame.origin + @frame.front * camera_distance - place).dot(normal) > 0.0
}

// A rectangle on the screen.
pub data Area { left: F64, top: F64, right: F64, bottom: F64 }

pub fn area_around(corners: [Pixel], margin: F64) -> Area {
  require not corners.is_empty()

  var least = corners[0], most = corners[0]
  for corner in corners { (least, most) = (least.min(corner), most.max(corner)) }
  Area {
    left: least.x - margin,
    top: least.y - margin,
    right: most.x + margin,
    bottom: most.y + margin,
  }
}

pub fn Area.overlaps(self, other: Area) -> Bool {
  @left < other.right and other.left < @right and @top < other.bottom and other.top < @bottom
}

pub fn rectangle(left: F64, bottom: F64, right: F64, top: F64) -> List<Pixel> {
  [pixel(left, bottom), pixel(right, bottom), pixel(right, top), pixel(left, top)]
}

pub fn ellipse(width: F64, height: F64, corners: Int) -> List<Pixel> {
  List.filled_by(corners, i => {
    angle = tau * F64(i) / F64(corners)
    pixel(angle.cos() * width / 2.0, angle.sin() * height / 2.0)
  })
}

// The numbers from `from` to `to`, in `parts` even strides.
pub fn spread(from: F64, to: F64, parts: Int) -> List<F64> {
  List.filled_by(parts + 1, i => from + (to - from) * F64(i) / F64(parts))
}
