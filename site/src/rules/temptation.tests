const short_sol = Slot { chord: :one, note: 7, length: 2 }

test "a tooth gets as many of the lots as it has pull" {
  pulls: Pulls = [0, 3, 0, 0, 1, 0, 0, 0, 0, 0, 0, 2]
  expect List.filled_by(7, luck => choose(pulls, u32(luck))) == [1, 1, 1, 4, 11, 11, 1]
  expect choose(no_pulls(), 5) is none
  expect share(pulls, 1) == 0.5
}

test "the tune leads while the tooth is firm, and the tooth leads once it's loose" {
  expect weigh(short_sol, :march, 6, 300, none) == [0, 0, 0, 0, 0, 7, 5, 100, 0, 0, 7, 0]
  expect weigh(short_sol, :obsession, 6, 2400, none) == [0, 0, 0, 0, 0, 7, 432, 100, 0, 0, 7, 0]
}

test "a sprinkle outweighs the loosest tooth, until the countdown" {
  expect share(weigh(short_sol, :obsession, 6, 3200, 0), 0) > 0.6
  expect share(weigh(short_sol, :countdown, 6, 3200, 0), 0) == 0.0
}

test "the gap leaves the end of a phrase alone" {
  expect share(weigh(Slot { ..short_sol, length: 5 }, :triumph, 6, 3000, none), 7) == 1.0
}
