// The pencil arrows on the stairs. Each points at a tooth that tempts the tongue, and is gone over
// more times the more it does.
import ../drawing/color { Color, blue_pencil, graphite, red_pencil }
import ../drawing/easing { ease, scatter }
import ../drawing/sketch { Sketch }
import ../drawing/space { Frame, Point, point, spread }
import ../rules/instant { Instant }
import ../rules/teeth { Tooth }
import ./layout { around, bearing_of }

const lead = 0.04
const head_radius = 9.75
const tail_radius = 13.6

// It goes by the square root of the pull, and levels off before the arrow is as wide as a tooth.
fn width_for(pull: F64) -> F64 { 0.9 * pull.sqrt() / (pull.sqrt() + 42.0) }

// An arrow is redrawn for its new pull in the first half of each step.
pub fn width(now: Instant, tooth: Tooth) -> F64 {
  before = width_for(F64(now.recent[max(0, now.recent.size - 2)].pulls[tooth]))
  before + (width_for(F64(now.step.pulls[tooth])) - before) * ease(now.fraction(), 0.0, 0.5)
}

pub fn draw(edit sketch: Sketch, now: Instant, tongue_tip: Point) {
  // The stairs are left clear for the tooth.
  if now.scene() == :drop { return }
  tail = 0.45 * tongue_tip.x.atan2(tongue_tip.z)
  for tooth in 0..teeth.count {
    thickness = width(now, tooth)
    if thickness > 0.0 {
      draw_arrow(edit sketch, tail, tooth, thickness, pencil_for(now, tooth))
    }
  }
}

pub fn pencil_for(now: Instant, tooth: Tooth) -> Color {
  if tooth != now.plan.loose { return graphite }
  if now.lean() is none { blue_pencil } else { red_pencil }
}

fn draw_arrow(edit sketch: Sketch, tail: F64, tooth: Tooth, thickness: F64, ink: Color) {
  bearing = bearing_of(tooth)
  head = Frame { origin: around(bearing, head_radius, 0.0) }.turned(bearing)
  head_length = 0.45 + 1.5 * thickness
  start = around(tail + 0.25 * (bearing - tail), tail_radius, -0.6)
  (bend, neck) = (head.at(0.0, 0.0, 2.7), head.at(0.0, 0.0, 0.7 * head_length))
  strokes = 1 + (thickness / lead * 1.3).to_int_clamped(0, 30)
  for stroke in 0..strokes {
    // Each stroke strays in its own way, but the same way in every frame.
    hand = 100 * tooth + stroke
    offset = (F64(stroke) + 0.5) / F64(strokes) - 0.5
    aside = head.right * (offset * thickness)
    shaft =
      curve(start + stray(hand, 1) + aside * 0.4, bend + stray(hand, 2) + aside * 1.3, neck + aside)
    spread_of_head = (0.16 + 0.95 * thickness) * F64(stroke + 1) / F64(strokes)
    barbs: List<Point> = [
      head.at(-spread_of_head, 0.0, head_length) + stray(hand, 3),
      head.origin + stray(hand, 4) * 0.4,
      head.at(spread_of_head, 0.0, head_length) + stray(hand, 5),
    ]

    sketch.lines([shaft, barbs], ink.faded(0.45 + 0.3 * scatter(hand, 6)), lead)
  }
}

fn stray(hand: Int, salt: Int) -> Point {
  point(0.08 * (scatter(hand, salt) - 0.5), 0.0, 0.3 * (scatter(hand, salt + 10) - 0.5))
}

fn curve(from: Point, bend: Point, to: Point) -> List<Point> {
  spread(0.0, 1.0, 10).map(along => from.mix(bend, along).mix(bend.mix(to, along), along))
}
