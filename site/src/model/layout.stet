// The site plan. The colonnade, the terrace and the stairs curve around the origin, and the terrace
// is at a height of zero.
import ../drawing/space { Point, point }
import ../rules/plan { stair_count }
import ../rules/teeth { Tooth }

pub const colonnade_radius = 9.0
pub const terrace_radius = 10.3
pub const wall_z = 1.2
pub const stair_height = 0.22
pub const plaza = -stair_height * F64(stair_count)
pub const board_thickness = 0.6
pub const desk = plaza - board_thickness

const tooth_spacing = 0.186

// A bearing is in radians from straight ahead, and grows to the right.
pub fn around(bearing: F64, radius: F64, height: F64) -> Point {
  point(radius * bearing.sin(), height, radius * bearing.cos())
}

pub fn bearing_of(tooth: Tooth) -> F64 { (F64(tooth) - F64(teeth.count - 1) / 2.0) * tooth_spacing }

// The outer edge of a stair, where the terrace is stair 0. They're the lower lip, so they're
// fullest in the middle.
pub fn stair_edge(stair: Int, bearing: F64) -> Point {
  tread = 0.1 + 0.42 * bearing.cos()
  around(bearing, terrace_radius + F64(stair) * tread, -stair_height * F64(stair))
}

// The middle of a stair's tread. The last stair is the plaza.
pub fn on_stair(stair: Int, bearing: F64) -> Point {
  edge = stair_edge(stair, bearing)
  Point { ..edge.mix(stair_edge(stair - 1, bearing), 0.5), y: edge.y }
}
