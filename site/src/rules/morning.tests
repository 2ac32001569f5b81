import ../test_helpers/mornings { Habit, meddled_with, played }
import ./plan { march_start, strain }

// How many in a hundred of a strain's notes are played on the loose tooth or its gap.
fn loose_percent(morning: Morning, start: Int) -> Int {
  touches = morning.steps[start..][..strain].filter_map(step => step.touch)
  100 * touches.count(tooth => tooth == morning.plan.loose) / touches.size
}

fn strikes(morning: Morning) -> List<Mishap> {
  morning.steps.filter_map(step => step.mishap).filter(it => it.is_striking()).map(it => it.mishap)
}

test "the tune grows obsessed with its worst note, whatever the seed" {
  set_time_limit(2m)
  for seed in 1..=9999 {
    morning = played(seed)
    expect loose_percent(morning, morning.plan.obsession()) > 55
    expect loose_percent(morning, march_start) < loose_percent(morning, morning.plan.obsession())
  }
}

test "a seed gives the same morning every time" (seed: Seed) {
  expect played(seed).steps == played(seed).steps
}

test "left alone, the mishaps begin when they were booked" (seed: Seed) {
  morning = played(seed)
  expect strikes(morning) == morning.plan.bookings.map(booking => booking.mishap)
  for booking in morning.plan.bookings {
    expect morning.steps[booking.due].mishap == Underway { mishap: booking.mishap, age: 0 }
  }
}

test "the tongue keeps the tune's rhythm, unless a mishap has scared it off" (seed: Seed) {
  for step in played(seed).steps {
    is_scared = step.mishap is some(underway) and underway.age >= 8
    expect (step.touch is not none) == (step.slot.note is not none and not is_scared)
  }
}

test "endless hiccups crowd out neither the apple, the sneeze nor the countdown" (
  seed: Seed,
  pause: u8,
) {
  var morning = Morning(seed)
  while not morning.is_complete() {
    if morning.steps.size % (Int(pause) % 40 + 1) == 0 { morning.provoke(:hiccup) }
    morning.advance()
  }

  expect strikes(morning).has(:apple) and strikes(morning).has(:sneeze)
  expect strikes(morning).size > 3
  expect morning.steps[morning.plan.countdown()..].all(step => step.mishap is none)
}

test "a mishap that's asked for strikes within a beat of its wind-up, even at the last moment" {
  mishap = each(Mishap.all)
  var morning = Morning(7), last_chance = 0
  while not morning.is_complete() {
    if morning.has_room_for_mishap() {
      last_chance = morning.steps.size
      var provoked = copy morning
      provoked.provoke(mishap)
      for _ in 0..15 { provoked.advance() }
      expect strikes(provoked) == strikes(morning) + [mishap]
    }

    morning.advance()
  }

  // The countdown begins at step 300.
  expect last_chance == 279
}

test "asking twice for a mishap brings one" {
  var morning = Morning(7)
  morning.provoke(:apple)
  morning.provoke(:apple)
  for _ in 0..50 { morning.advance() }
  expect strikes(morning) == [:apple]
}

test "a sprinkle lures the tongue to the far end of the row, and is then gone" {
  var morning = Morning(7)
  morning.tempt(11)
  for _ in 0..march_start + 2 * beat { morning.advance() }
  expect morning.steps.count(step => step.touch == 11) == 1
  expect morning.sprinkle is none
}

test "no meddling keeps the tooth upright, or the tongue off it in the countdown" (
  seed: Seed,
  habits: List<Habit>,
) {
  morning = meddled_with(seed, habits)
  countdown = morning.steps[morning.plan.countdown()..morning.plan.pop()]
  expect countdown.filter_map(step => step.touch) == List.filled(8, morning.plan.loose)
  for leans in countdown.filter_map(step => step.sway) {
    expect leans.all(lean => lean * morning.plan.side.sign > 800)
  }
}
