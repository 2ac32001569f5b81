fn after(take sharpness: Sharpness, times: [F64], has_camera_moved: Bool = true) -> Sharpness {
  for ms in times { sharpness.adapt(FrameCost { ms, has_camera_moved }) }
  sharpness
}

test "a device that keeps up stays sharp, however long its odd stall" (
  stretches: List<(u16, u8, u8, List<u8>)>,
) {
  var sharpness = Sharpness()
  for (stall, first, second, rest) in stretches {
    for ms in [F64(stall)] + ([first, second] + rest).map(it => F64(it % 121)) {
      sharpness = after(sharpness, [ms])
      expect sharpness.share(2.0) == 1.0
    }
  }
}

test "two slow frames in three halve the sharpness, down to half a pixel for each of the page's" {
  slow: List<F64> = each([121.0, 121.0], [250.0, 17.0, 250.0])
  once = after(Sharpness(), slow)
  expect once.share(2.0) == 0.5 and after(once, [250.0]).share(2.0) == 0.5
  expect after(once, slow).share(2.0) == 0.25
  coarsest = after(once, List.filled(20, 500.0))
  expect coarsest.share(2.0) == 0.25 and coarsest.share(1.0) == 0.5
}

test "it only sharpens again once a moving camera has had time to spare" {
  coarse = after(Sharpness(), [250.0, 250.0])
  expect after(coarse, List.filled(8, 17.0)).share(2.0) == 1.0
  expect after(coarse, List.filled(7, 17.0)).share(2.0) == 0.5
  expect after(coarse, List.filled(99, 33.0)).share(2.0) == 0.5
  expect after(coarse, List.filled(99, 17.0), has_camera_moved: false).share(2.0) == 0.5
}
