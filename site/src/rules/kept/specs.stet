// The words that a kept morning's claims use. The page runs none of this, and it's written apart
// from the code that it judges, so that one slip can't change both.
part of kept

// The first so many steps, played straight through from the top.
spec fn replayed(seed: Seed, meddling: [Presses], step_count: Int) -> Morning? {
  if step_count <= 1 or step_count > meddling.size { return started(seed) }
  advanced(try pressed(try replayed(seed, meddling, step_count - 1), meddling[step_count - 1]))
}

// A claim takes a call that panics to give none, which is why these three return optionals.
fn started(seed: Seed) -> Morning? { Morning(seed) }

fn pressed(take morning: Morning, presses: Presses) -> Morning? {
  if presses.sprinkles is some(sprinkles) { morning.tempt(sprinkles.tooth) }
  if presses.mishap is some(mishap) { morning.provoke(mishap) }
  morning
}

fn advanced(take morning: Morning) -> Morning? {
  morning.advance()
  morning
}

// What has been composed keeps its meddling, and there's none after the press.
pub spec fn takes_over(before: KeptMorning, after: KeptMorning) -> Bool {
  moment = before.morning.steps.size
  remembers_what_it_dropped(before, after)
    and after.meddling.size == before.meddling.size
    and every step, presses in after.meddling {
      (if step < moment { presses == before.meddling[step] })
        and (if step > moment { presses == Presses {} })
    }
}

// A press only becomes the latest takeover if it drops something.
spec fn remembers_what_it_dropped(before: KeptMorning, after: KeptMorning) -> Bool {
  moment = before.morning.steps.size
  has_dropped = any step, presses in before.meddling {
    presses != Presses {} and (step > moment or (step == moment and not before.is_caught_up))
  }

  if not has_dropped { return after.takeover == before.takeover }
  after.takeover is some(it) and it.step == moment and it.before == before.meddling
}

// The presses before the next step that the morning has already had. Another press joins them.
spec fn just_had(kept: KeptMorning) -> Presses {
  if kept.is_caught_up { kept.meddling[kept.morning.steps.size] } else { Presses {} }
}

spec fn is_last_marked(meddling: [Presses], moment: Size) -> Bool {
  every step, presses in meddling {
    (if step == moment { presses != Presses {} }) and (if step > moment { presses == Presses {} })
  }
}

// The last marked moment loses its mishap, or else all its sprinkles. No other moment changes.
spec fn loses_last_mark(before: [Presses], after: [Presses]) -> Bool {
  after.size == before.size and every step, presses in before {
    left = if presses.mishap is none { none } else { presses.sprinkles }
    after[step] == if is_last_marked(before, step) { Presses { sprinkles: left } } else { presses }
  }
}

spec fn mark_count(meddling: [Presses]) -> Int {
  meddling.count(presses => presses.sprinkles is not none)
    + meddling.count(presses => presses.mishap is not none)
}

// Only one mark is left from the latest takeover's moment on.
spec fn is_down_to_its_takeover(kept: KeptMorning) -> Bool {
  kept.takeover is some(it)
    and is_last_marked(kept.meddling, it.step)
    and (kept.meddling[it.step].sprinkles is none) != (kept.meddling[it.step].mishap is none)
}

// One mark goes. If that's the last of a takeover, the meddling is again what it was before that.
pub spec fn takes_back(before: KeptMorning, after: KeptMorning) -> Bool {
  if is_down_to_its_takeover(before) {
    return before.takeover is some(it) and after.meddling == it.before and after.takeover is none
  }

  loses_last_mark(before.meddling, after.meddling)
    and mark_count(after.meddling) == max(0, mark_count(before.meddling) - 1)
    and after.takeover == before.takeover
}

// The answer names the last mark, and says that the rest is back just when a takeover is undone.
pub spec fn tells_what_went(before: KeptMorning, answer: TakenBack?) -> Bool {
  answer?.mark == before.last_mark()
    and if answer is some(it) { it.is_rest_back == is_down_to_its_takeover(before) }
}
