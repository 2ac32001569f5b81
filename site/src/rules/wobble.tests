test "a knocked tooth swings past its new lean, and then settles there" {
  var wobble = Wobble(each(Side.left, Side.right))
  wobble.knock(100)

  // It had 29 degrees of hold left, and has lost a tenth of that.
  expect wobble.looseness == 590
  expect wobble.swing().any(lean => lean * wobble.side.sign > 900)
  for _ in 0..12 { _ = wobble.swing() }
  expect (wobble.lean - 590 * wobble.side.sign).abs() < 10
}

test "no beating lays the tooth flat" (forces: List<Force>) {
  var wobble = Wobble(:right)
  for force in forces {
    wobble.knock(force)
    _ = wobble.swing()
  }

  expect wobble.looseness <= 3200 + forces.size
}

test "a sway is read in a straight line between its ticks" {
  leans = [0, 100, 300, 300, 300, 0, -200, -400, -800]
  expect partway(leans, 0.0) == 0.0
  expect partway(leans, 0.1875) == 2.0
  expect partway(leans, 1.0) == -8.0
}
