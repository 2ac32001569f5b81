const short_sol = Slot { chord: :one, note: 7, length: 2 }
const firm = Urges { loose: 6, looseness: 300, notes_away: 0 }
const loose = Urges { ..firm, looseness: 2000 }

test "a tooth gets as many of the lots as it has pull" {
  pulls: Pulls = [0, 3, 0, 0, 1, 0, 0, 0, 0, 0, 0, 2]
  expect List.filled_by(7, luck => choose(pulls, u32(luck))) == [1, 1, 1, 4, 11, 11, 1]
  expect choose(no_pulls(), 5) is none
  expect share(pulls, 1) == 0.5
}

test "the tune leads while the tooth is firm, and the tooth leads once it's loose" {
  expect weigh(short_sol, :march, firm) == [0, 0, 0, 0, 0, 7, 1, 100, 0, 0, 7, 0]
  expect weigh(short_sol, :obsession, loose) == [0, 0, 0, 0, 0, 7, 200, 100, 0, 0, 7, 0]
}

test "the itch grows for as long as the tongue stays away" {
  itches = List.filled_by(4, notes_away => itch(:march, Urges { ..loose, notes_away }))
  expect itches == [80, 160, 240, 320]
}

test "a sprinkle outweighs any itch, until the countdown" (looseness: u16, notes_away: u8) {
  urges = Urges { loose: 6, looseness, notes_away, sprinkle: 0 }
  expect share(weigh(short_sol, :obsession, urges), 0) > 0.75
  expect share(weigh(short_sol, :countdown, urges), 0) == 0.0
}

test "the gap leaves the end of a phrase alone" {
  expect share(weigh(Slot { ..short_sol, length: 5 }, :triumph, loose), 7) == 1.0
}
