import ../test_helpers/mornings { Habit, meddled_with }
import ./tune { Slot }

const in_f = Plan { ..Plan(1), loose: 5, keynote: 65 }

fn step_with(touch: Tooth?, sway: wobble.Sway?) -> Step {
  Step { ..Morning(1).steps[0], slot: Slot { chord: :one, length: 2 }, touch, sway }
}

test "in F major, mi is an A, whether it's loose or gone" {
  expect note(in_f, step_with(5, List.filled(9, 0)))
    == Note { tooth: 5, timbre: :sour, pitch: 69, length: 2 }
  expect note(in_f, step_with(5, none)) == Note { tooth: 5, timbre: :whistle, pitch: 69, length: 2 }
  expect note(in_f, step_with(0, none)) == Note { tooth: 0, timbre: :prim, pitch: 60, length: 2 }
  expect note(in_f, step_with(none, none)) is none
}

test "ten degrees to the left is thirty cents flat" {
  bends = bend(step_with(none, List.filled(9, -1000))) else panic("the tooth is still in")
  expect wobble.partway(bends, 0.5) == -30.0
}

test "endless sprinkles can't keep the whistle out of the triumph" {
  for seed in 1..=200 {
    morning = meddled_with(seed, List.filled(500, Habit.tempt(0)))
    expect morning.steps.count(step => note(morning.plan, step)?.timbre == :whistle) >= 5
  }
}
