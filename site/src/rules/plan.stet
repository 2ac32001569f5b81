// How a seed arranges the morning. Time is counted in steps, which are the eighth notes of a march
// in six-eight.
import random
import ./mishaps { Mishap }
import ./teeth { Incisor }
import ./wobble { Side }

pub const beat = 3
pub const bar = 6
pub const strain = 8 * bar
pub const march_start = 2 * bar

pub const stair_count = 6

// The tooth flies for this many steps. Then it lands at each step, on the terrace and down the
// stairs.
pub const flight_time = 4

pub type Seed = Int where 1 <= it <= 9999
pub type Keynote = Int where 63 <= it <= 67
pub type StepMs = Int where 172 <= it <= 192
pub type StrainCount = Int where 5 <= it <= 6

pub data Booking { mishap: Mishap, due: Int }

pub data Plan {
  seed: Seed,
  loose: Incisor,
  side: Side,
  keynote: Keynote,  // A MIDI note number.
  step_ms: StepMs,
  strains: StrainCount,  // How many are played before the countdown.
  bookings: List<Booking>,
}

pub type Scene = lining_up | march | obsession | countdown | drop | photograph | triumph
pub type Event = count(number: Int) | pop | clatter(stair: Int) | shutter

// Three mishaps are booked, among them the apple and the sneeze. They're due on bar lines, at least
// four bars apart, and before the last strain.
pub spec fn are_well_booked(bookings: [Booking], strains: StrainCount) -> Bool {
  bookings.size == 3
    and (any booking in bookings { booking.mishap == :apple })
    and (any booking in bookings { booking.mishap == :sneeze })
    and (every booking in bookings { booking.due % bar == 0 })
    and march_start < bookings[0].due
    and bookings[0].due + 4 * bar <= bookings[1].due
    and bookings[1].due + 4 * bar <= bookings[2].due
    and bookings[2].due < march_start + (strains - 1) * strain
}

pub fn Plan.new(seed: Seed) -> Plan {
  claim result.seed == seed and are_well_booked(result.bookings, result.strains)

  var rng = random.stream(seed, 0)
  strains = rng.between(5, 6)
  Plan {
    seed,
    loose: rng.between(4, 7),
    side: if rng.chance(0.5) { :left } else { :right },
    keynote: rng.between(63, 67),
    step_ms: rng.between(172, 192),
    strains,
    bookings: book_mishaps(edit rng, strains),
  }
}

// The first strain is left prim, and the last is left to the obsession.
fn book_mishaps(edit rng: random.Rng, strains: StrainCount) -> List<Booking> {
  claim are_well_booked(result, strains)

  var order: List<Mishap> = [:apple, :sneeze]
  rng.shuffle(edit order)
  order.insert(rng.below(3), if rng.chance(0.5) { :hiccup } else { :paper_plane })

  // Each one strikes where a phrase was about to end.
  hosts = rng.sample(List.filled_by(strains - 2, i => i + 1), order.size).sorted()
  List.filled_by(order.size, i => {
    last_bar = if rng.chance(0.5) { 3 } else { 7 }
    Booking {
      mishap: order[i],
      due: march_start + hosts[i] * strain + last_bar * bar - mishaps.strike_age,
    }
  })
}

pub fn Plan.obsession(self) -> Int { @countdown() - strain }
pub fn Plan.countdown(self) -> Int { march_start + @strains * strain }
pub fn Plan.pop(self) -> Int { @countdown() + 3 * bar }
pub fn Plan.shutter(self) -> Int { @pop() + 2 * bar }
pub fn Plan.triumph(self) -> Int { @shutter() + 2 * bar }
pub fn Plan.coda(self) -> Int { @triumph() + 2 * strain }
pub fn Plan.last_chord(self) -> Int { @coda() + 2 * bar }
pub fn Plan.length(self) -> Int { @last_chord() + 2 * bar }

pub fn Plan.step_seconds(self) -> F64 { F64(@step_ms) / 1000.0 }

pub fn Plan.scene_at(self, step: Int) -> Scene {
  if step < march_start { return :lining_up }
  if step < @obsession() { return :march }
  if step < @countdown() { return :obsession }
  if step < @pop() { return :countdown }
  if step < @shutter() { return :drop }
  if step < @triumph() { :photograph } else { :triumph }
}

pub fn Plan.event_at(self, step: Size) -> Event? {
  counted = step - @countdown()
  stair = step - @pop() - flight_time
  if 0 <= counted < 3 * bar and counted % bar == 0 { return :count(3 - counted / bar) }
  if step == @pop() { return :pop }
  if 0 <= stair <= stair_count { return :clatter(stair) }
  if step == @shutter() { :shutter } else { none }
}

// In every plan the photographer counts three, two, one, and the tooth pops and hits every stair.
// The shutter follows within two and a half seconds of the pop, and neither happens twice.
pub proof fn tooth_drops_just_before_the_shutter(plan: Plan, step: Size) {
  claim every n in 1..=3 { plan.event_at(plan.pop() - n * bar) == :count(n) }
  claim (plan.event_at(step) == :pop) == (step == plan.pop())
  claim (plan.event_at(step) == :shutter) == (step == plan.shutter())
  claim 0 < plan.pop() < plan.shutter() < plan.length()
  claim (plan.shutter() - plan.pop()) * plan.step_ms <= 2500
  claim every stair in 0..=stair_count {
    plan.event_at(plan.pop() + flight_time + stair) == :clatter(stair)
  }

  claim if plan.event_at(step) is some(:clatter(_)) { plan.pop() < step < plan.shutter() }
}
