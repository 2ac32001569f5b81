// The morning that's on show, and how far it has got.
import router
import ./rules/instant { Instant }
import ./rules/morning { Morning }
import ./rules/plan { Seed }

pub var morning = Morning(seed_in_address() else random_seed())
var time = 0.0
pub live now = Instant(@morning, @time)

fn seed_in_address() -> Seed? { Seed.of(try (try router.query("morning")).to_int()) }
fn random_seed() -> Seed { 1 + Random.below(9999) }
