// Which morning an address holds. navigation.stet says when the address is written.
import router
import ./rules/kept { KeptMorning }
import ./rules/plan { Seed }
import ./rules/shorthand

pub fn random_seed() -> Seed { 1 + Random.below(9999) }

fn asked_seed() -> Seed? { Seed.of(try (try router.query("morning")).to_int()) }

pub fn asked_meddling() -> Text? { router.query("meddling") }

// An address with no such morning gets a random one, and meddling that can't be used is set aside.
pub fn asked_morning() -> KeptMorning {
  seed = asked_seed() else return KeptMorning(random_seed())
  shorthand.read(seed, asked_meddling() else "") else KeptMorning(seed)
}

// A morning that's left alone has no meddling in its address.
pub fn spelled_meddling(kept: KeptMorning) -> Text? {
  if kept.is_left_alone() { none } else { shorthand.write(kept.meddling) }
}

pub fn of(kept: KeptMorning) -> Href {
  seed = kept.morning.plan.seed
  meddling = spelled_meddling(kept) else return "?morning={seed}"
  "?morning={seed}&meddling={meddling}"
}
