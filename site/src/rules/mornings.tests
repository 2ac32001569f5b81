// Whole mornings, for any test that needs one.
import ./mishaps { Mishap }
import ./morning { Morning }
import ./plan { Seed }
import ./teeth { Tooth }

pub fn played(seed: Seed) -> Morning {
  var morning = Morning(seed)
  while not morning.is_complete() { morning.advance() }
  morning
}

pub type Meddling = watch | tempt(Tooth) | provoke(Mishap)

// The viewer does one of these at each step, round and round.
pub fn meddled_with(seed: Seed, habits: [Meddling]) -> Morning {
  var morning = Morning(seed)
  while not morning.is_complete() {
    match habits.get(morning.steps.size % (habits.size + 1)) {
      some(:tempt(tooth)) => morning.tempt(tooth)
      some(:provoke(mishap)) => morning.provoke(mishap)
      some(:watch) | none => {}
    }

    morning.advance()
  }

  morning
}
