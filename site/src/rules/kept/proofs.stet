// What follows from a kept morning's claims. The page runs none of this.
part of kept

// A replay never differs from the morning as it was first played, whenever either was meddled with,
// skipped or rewound. The same seed and the same kept meddling are enough.
pub proof fn plays_as_it_first_did(first: KeptMorning, again: KeptMorning, step: Size) {
  require first.morning.plan.seed == again.morning.plan.seed and first.meddling == again.meddling
  require step < first.morning.steps.size and step < again.morning.steps.size
  claim identical(again.morning.steps[step], first.morning.steps[step])

  (a, b) = (first.morning.steps.size, again.morning.steps.size)
  earlier_steps_stay(first.morning.plan.seed, first.meddling, min(a, b), max(a, b), step)
}

proof fn later_meddling_changes_nothing(seed: Seed, a: [Presses], b: [Presses], step_count: Int) {
  require step_count <= a.size and step_count <= b.size
  require every step in 0..step_count { a[step] == b[step] }
  claim identical(replayed(seed, a, step_count), replayed(seed, b, step_count))

  if step_count > 1 { later_meddling_changes_nothing(seed, a, b, step_count - 1) }
}

proof fn earlier_steps_stay(seed: Seed, meddling: [Presses], fewer: Int, more: Int, step: Size) {
  require 1 <= fewer <= more <= meddling.size
  claim if replayed(seed, meddling, more) is some(later) {
    replayed(seed, meddling, fewer) is some(earlier)
      and if step < earlier.steps.size {
        step < later.steps.size and identical(later.steps[step], earlier.steps[step])
      }
  }

  if fewer < more { earlier_steps_stay(seed, meddling, fewer, more - 1, step) }
}

proof fn steps_before_a_change_stay(before: KeptMorning, after: KeptMorning, moment: Size) {
  require identical(after.morning.plan, before.morning.plan)
  require moment <= before.morning.steps.size and after.morning.steps.size == max(1, moment)
  require every step in 0..moment { before.meddling[step] == after.meddling[step] }
  claim every i, step in after.morning.steps { identical(step, before.morning.steps[i]) }

  (seed, staying) = (before.morning.plan.seed, after.morning.steps.size)
  later_meddling_changes_nothing(seed, before.meddling, after.meddling, moment)
  prove every i in 0..staying { identical(after.morning.steps[i], before.morning.steps[i]) } by {
    earlier_steps_stay(seed, before.meddling, staying, before.morning.steps.size, i)
  }
}

// Taking back a press leaves exactly the meddling that was there before it. That leaves out a press
// that's refused, and one that joins others which the morning has just had.
pub proof fn a_stray_press_loses_nothing(kept: KeptMorning, press: Press) {
  require press is :sprinkles(_) or kept.morning.has_room_for_mishap()
  require just_had(kept) == Presses {}
  claim if after_press(kept, press) is some(meddled) and after_taking_back(meddled) is some(after) {
    after.meddling == kept.meddling
  }

  moment = kept.morning.steps.size
  meddled = after_press(kept, press) else return
  prove takes_over(kept, meddled) and is_last_marked(meddled.meddling, moment)
  after = after_taking_back(meddled) else return
  prove takes_back(meddled, after)
  prove every step, presses in kept.meddling { after.meddling[step] == presses }
}

// A claim takes a call that panics to give none, which is why these two return optionals.
fn after_press(take kept: KeptMorning, press: Press) -> KeptMorning? {
  match press {
    :sprinkles(tooth) => kept.tempt(tooth)
    :mishap(mishap) => kept.provoke(mishap)
  }

  kept
}

fn after_taking_back(take kept: KeptMorning) -> KeptMorning? {
  _ = kept.take_back()
  kept
}
