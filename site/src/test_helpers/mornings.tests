// Whole mornings, for any test that needs one.
import ../rules/kept { KeptMorning }
import ../rules/mishaps { Mishap }
import ../rules/morning { Morning }
import ../rules/plan { Seed }
import ../rules/teeth { Tooth }

pub fn played(seed: Seed) -> Morning {
  var morning = Morning(seed)
  while not morning.is_complete() { morning.advance() }
  morning
}

// What a viewer does at one step.
pub type Habit = watch | tempt(Tooth) | provoke(Mishap)

pub fn meddled_with(seed: Seed, habits: [Habit]) -> Morning {
  var morning = Morning(seed)
  meddle_until(edit morning, morning.plan.length(), habits)
  morning
}

// The viewer does one of these at each step, round and round, until there are this many steps.
pub fn meddle_until(edit morning: Morning, step_count: Int, habits: [Habit]) {
  while morning.steps.size < step_count {
    match habits.get(morning.steps.size % (habits.size + 1)) {
      some(:tempt(tooth)) => morning.tempt(tooth)
      some(:provoke(mishap)) => morning.provoke(mishap)
      some(:watch) | none => {}
    }

    morning.advance()
  }
}

// The same, in a morning that keeps what's done to it. As on the page, that begins with step 2.
pub fn kept_with(seed: Seed, habits: [Habit]) -> KeptMorning {
  var kept = KeptMorning(seed)
  kept.advance()
  while not kept.morning.is_complete() {
    match habits.get(kept.morning.steps.size % (habits.size + 1)) {
      some(:tempt(tooth)) => kept.tempt(tooth)
      some(:provoke(mishap)) => kept.provoke(mishap)
      some(:watch) | none => {}
    }

    kept.advance()
  }

  kept
}
