// Whole mornings, for any test that needs one.
import ./morning { Morning }
import ./plan { Seed }

pub fn played(seed: Seed) -> Morning {
  var morning = Morning(seed)
  while not morning.is_complete() { morning.advance() }
  morning
}
