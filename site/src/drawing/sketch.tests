import ./space { pixel, up }

const square = [pixel(0.0, 0.0), pixel(1.0, 0.0), pixel(1.0, 1.0), pixel(0.0, 1.0)]

fn seen_from(frame: Frame) -> Sketch {
  Sketch { camera: Camera { frame, center: pixel(0.0, 0.0), scale: 10.0 } }
}

test "a cube that's seen from a corner shows three faces, with the front one last" {
  var sketch = seen_from(Frame { origin: up(0.0) }.turned(0.5).bowed(-0.5))
  sketch.slab(Frame { origin: up(0.0) }, square, 1.0, color.card, color.card)
  front = sketch.project(square.map(corner => point(corner.x, corner.y, 0.0)))
  expect sketch.marks.size == 3
  expect sketch.marks[2] is :shape(corners, _, _) and corners == front
}

expect shadow_of(up(3.0), 1.0) == point(1.0, 1.0, -1.24)
expect clockwise(square.reversed()) == square
