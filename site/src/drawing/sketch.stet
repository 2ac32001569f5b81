// A picture as a list of flat marks, from back to front. Only paint.stet needs a browser.
import ./color { Color }
import ./space { Camera, Frame, Pixel, Point, point }

pub type Mark =
  | shape(corners: List<Pixel>, fill: Color, edge: Color?)
  | lines(paths: List<List<Pixel>>, ink: Color, width: F64)
  | ball(center: Pixel, radius: F64, fill: Color)
  | blur(shapes: List<List<Pixel>>, fill: Color, softness: F64)
  // `across` and `down` are the sides of a square that's as high as the letters.
  | words(text: Text, center: Pixel, across: Pixel, down: Pixel, ink: Color)

pub data Sketch { camera: Camera, marks: List<Mark> = [] }

const toward_sun = point(-0.5, 1.0, 0.62)
const shade = color.hex(0x2a1d38)

// Where a point's shadow falls on a floor at this height.
pub fn shadow_of(place: Point, floor: F64) -> Point { place - toward_sun * (place.y - floor) }

pub fn light_on(normal: Point) -> F64 {
  (0.52 + 0.52 * normal.normalize_or_zero().dot(toward_sun)).clamp(0.0, 1.0)
}

pub fn Sketch.project(self, places: [Point]) -> List<Pixel> {
  places.map(place => @camera.project(place))
}

pub fn Sketch.shape(edit self, corners: [Point], fill: Color, edge: Color? = none) {
  @marks.push(:shape(@project(corners), fill, edge))
}

// Widths and radii are in the model's units.
pub fn Sketch.lines(edit self, paths: [List<Point>], ink: Color, width: F64) {
  @marks.push(:lines(paths.map(path => @project(path)), ink, width * @camera.scale))
}

pub fn Sketch.line(edit self, path: [Point], ink: Color, width: F64) {
  @marks.push(:lines([@project(path)], ink, width * @camera.scale))
}

pub fn Sketch.ball(edit self, center: Point, radius: F64, fill: Color) {
  @marks.push(:ball(@camera.project(center), radius * @camera.scale_at(center), fill))
}

// Casts the outlines' shadows on a floor. Where they overlap, it's no darker.
pub fn Sketch.shadows(
  edit self,
  outlines: [List<Point>],
  floor: F64,
  darkness: F64,
  softness: F64,
) {
  shapes =
    outlines.map(outline => clockwise(@project(outline.map(place => shadow_of(place, floor)))))
  @marks.push(:blur(shapes, shade.faded(darkness), softness * @camera.scale))
}

// A canvas leaves a hole where two outlines overlap that run opposite ways.
fn clockwise(take corners: List<Pixel>) -> List<Pixel> {
  var area = 0.0
  for i, corner in corners { area += corner.cross(corners[(i + 1) % corners.size]) }
  if area < 0.0 { corners.reverse() }
  corners
}

// Letters the text on the plane of the frame's right and up, around its origin.
pub fn Sketch.words(edit self, text: Str, frame: Frame, height: F64, ink: Color) {
  center = @camera.project(frame.origin)
  across = @camera.project(frame.at(height, 0.0, 0.0)) - center
  down = @camera.project(frame.at(0.0, -height, 0.0)) - center
  @marks.push(:words(text, center, across, down, ink))
}

// A piece that's cut from thick card. The outline runs counterclockwise on the plane of the frame's
// right and up, and the card is behind that plane. `core` is the color of its cut edges.
pub fn Sketch.slab(
  edit self,
  frame: Frame,
  outline: [Pixel],
  thickness: F64,
  face: Color,
  core: Color,
) {
  depth = frame.front * -thickness
  front = frame.outline(outline)
  for i, from in front {
    to = front[(i + 1) % front.size]
    normal = (to - from).cross(frame.front)
    if not @camera.sees(from, normal) { continue }
    fill = core.lit(light_on(normal))
    @shape([from, to, to + depth, from + depth], fill, fill)
  }

  edge = face.lit(0.1)
  if @camera.sees(frame.origin, frame.front) {
    @shape(front, face.lit(light_on(frame.front).sqrt()), edge)
  } else {
    @shape(front.map(corner => corner + depth), face.lit(light_on(depth).sqrt()), edge)
  }
}

// Whether this place on the screen is inside any of its shapes.
pub fn Sketch.covers(self, place: Pixel) -> Bool {
  @marks.any(mark => mark is :shape(corners, _, _) and is_inside(place, corners))
}

// A line that runs straight up from inside crosses the outline an odd number of times.
fn is_inside(place: Pixel, corners: [Pixel]) -> Bool {
  var crossings = 0
  for i, from in corners {
    to = corners[(i + 1) % corners.size]
    if (from.x > place.x) == (to.x > place.x) { continue }
    if from.mix(to, (place.x - from.x) / (to.x - from.x)).y < place.y { crossings += 1 }
  }

  crossings % 2 == 1
}
