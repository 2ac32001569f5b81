test "every seed books an apple and a sneeze, which are over before the obsession" {
  for seed in 1..=9999 {
    plan = Plan(seed)
    expect plan.bookings.count(booking => booking.mishap == :apple) == 1
    expect plan.bookings.count(booking => booking.mishap == :sneeze) == 1

    var free_from = march_start + strain
    for booking in plan.bookings {
      expect booking.due >= free_from and booking.due % bar == 0
      free_from = booking.due + mishaps.length
    }

    expect free_from <= plan.obsession()
  }
}

test "seeds arrange the morning in different ways" {
  plans = List.filled_by(80, i => Plan(i + 1))
  expect Set.of(plans.map(plan => (plan.loose, plan.side))).size == 8
  expect Set.of(plans.map(plan => plan.bookings[0].mishap)).size == 4
  expect Set.of(plans.map(plan => plan.shutter())).size == 2
}

test "the scenes come once each, in order" (seed: Seed) {
  plan = Plan(seed)
  var scenes = List<Scene>()
  for step in 0..plan.length() {
    if scenes.last() != plan.scene_at(step) { scenes.push(plan.scene_at(step)) }
  }

  expect scenes == Scene.all
}
