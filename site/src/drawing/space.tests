import math { pi }

const head_on = Camera {
  frame: Frame { origin: up(0.0) },
  center: pixel(400.0, 300.0),
  scale: 10.0,
}

test "a point at half the distance is drawn twice as far from the center" {
  expect head_on.project(point(2.0, 1.0, 0.0)) == pixel(420.0, 290.0)
  expect head_on.project(point(2.0, 1.0, 40.0)) == pixel(440.0, 280.0)
}

test "a frame turns, rolls and bows the way that it says" {
  frame = Frame { origin: up(0.0) }
  expect (frame.turned(pi / 2.0).front - frame.right).length() < 0.001
  expect (frame.rolled(pi / 2.0).up - frame.right).length() < 0.001
  expect (frame.bowed(pi / 2.0).up - frame.front).length() < 0.001
}
