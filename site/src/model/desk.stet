// The cutting mat, the tools that were left on it, and the board that the model stands on.
import ../drawing/color { basswood, graphite, hex }
import ../drawing/sketch { Sketch }
import ../drawing/space { Frame, Point, lying_at, pixel, point, rectangle, spread }
import ./layout { board_thickness, desk, plaza }

const mat = hex(0x24564e)
const mat_lines = hex(0xbfe3cf)
const board = rectangle(-14.6, -15.2, 14.6, 1.0)

pub fn draw(edit sketch: Sketch) {
  draw_mat(edit sketch)
  draw_ruler(edit sketch, lying_at(point(-16.9, desk + 0.08, 11.5)).rolled(-1.63))
  draw_pencil(edit sketch, lying_at(point(15.5, desk + 0.5, 12.4)).rolled(-1.42))
  draw_board(edit sketch)
}

fn draw_mat(edit sketch: Sketch) {
  sketch.marks.push(:shape(rectangle(0.0, 0.0, 10000.0, 10000.0), mat, none))
  for (parts, opacity) in [(80, 0.1), (16, 0.2)] {
    var paths = List<List<Point>>()
    for at in spread(-36.0, 36.0, parts) {
      paths.push([point(at, desk, -44.0), point(at, desk, 28.0)])
      paths.push([point(-36.0, desk, at - 8.0), point(36.0, desk, at - 8.0)])
    }

    sketch.lines(paths, mat_lines.faded(opacity), 0.028)
  }
}

fn draw_ruler(edit sketch: Sketch, frame: Frame) {
  steel = hex(0xd3d8dc)
  outline = rectangle(-0.4, -1.5, 12.4, 0.0)
  sketch.shadows([frame.outline(outline)], desk, 0.5, 0.15)
  sketch.slab(frame, outline, 0.08, steel, steel)
  ticks = List.filled_by(61, i => {
    x = F64(i) * 0.2
    frame.outline([pixel(x, 0.0), pixel(x, if i % 5 == 0 { -0.55 } else { -0.28 })])
  })

  sketch.lines(ticks, graphite.faded(0.7), 0.025)
  for i in 0..=6 {
    sketch.words(
      "{i}",
      Frame { ..frame, origin: frame.at(F64(i) * 2.0, -1.0, 0.0) },
      0.55,
      graphite,
    )
  }
}

// The pencil's point is at the frame's origin.
fn draw_pencil(edit sketch: Sketch, frame: Frame) {
  (yellow, eraser, tin) = (hex(0xf6bd35), hex(0xee9a9a), hex(0xcfd2d0))
  sketch.shadows([frame.outline(rectangle(0.8, -0.4, 11.5, 0.5))], desk, 0.55, 0.25)
  sketch.slab(frame, rectangle(10.7, -0.34, 11.5, 0.34), 0.5, eraser, eraser)
  sketch.slab(frame, rectangle(9.9, -0.38, 10.7, 0.38), 0.5, tin, tin)
  sketch.slab(frame, rectangle(1.8, -0.38, 9.9, 0.38), 0.5, yellow.lit(0.75), yellow)
  sketch.shape(frame.outline(rectangle(1.8, -0.14, 9.9, 0.16)), hex(0xffd768))
  sketch.shape(
    [
      frame.at(0.0, 0.0, -0.25), frame.at(1.8, -0.38, 0.0), frame.at(1.8, 0.38, 0.0),
      frame.at(1.8, 0.38, -0.5),
    ],
    basswood,
    basswood,
  )
  sketch.shape(
    [frame.at(0.0, 0.0, -0.25), frame.at(1.8, -0.38, -0.5), frame.at(1.8, -0.38, 0.0)],
    basswood.lit(0.6),
  )
  sketch.shape(
    [frame.at(-0.1, 0.0, -0.25), frame.at(0.6, -0.14, -0.17), frame.at(0.6, 0.16, -0.2)],
    graphite,
    graphite,
  )
}

fn draw_board(edit sketch: Sketch) {
  top = lying_at(point(0.0, plaza, 0.0))
  foot = lying_at(point(0.0, desk, 0.15))
  sketch.shadows([top.outline(board), foot.outline(board)], desk, 0.8, 0.6)
  sketch.slab(top, board, board_thickness, hex(0xe4dccb), basswood)

  var paving = List<List<Point>>()
  for x in spread(-13.14, 13.14, 18) { paving.push(top.outline([pixel(x, -15.2), pixel(x, 1.0)])) }
  for y in spread(-13.73, -0.47, 9) { paving.push(top.outline([pixel(-14.6, y), pixel(14.6, y)])) }
  sketch.lines(paving, graphite.faded(0.09), 0.025)

  // The print lands on the left, so the lettering is on the right.
  edge = Frame { origin: point(9.0, plaza - board_thickness / 2.0, 15.2) }
  sketch.words(
    "Proposed smile  ·  Scale 1:200  ·  Please do not wiggle",
    edge,
    0.36,
    graphite.faded(0.75),
  )
}
