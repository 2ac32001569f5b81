// A morning that keeps its meddling, so that it can be played again.
import ./mishaps { Mishap }
import ./morning { Morning }
import ./plan { Plan, Seed }
import ./teeth { Tooth }

// An address has one letter for this count, so any more sprinkles in one step go uncounted.
pub const most_sprinkles_counted = 26

// The steps before this are composed as the page opens, before anything can be pressed.
const first_chance = 2

pub type SprinkleCount = Int where 1 <= it <= most_sprinkles_counted

// Each sprinkle takes the place of the one before, so the tongue only finds a step's last one.
pub data Sprinkles { tooth: Tooth, count: SprinkleCount = 1 }

// What the viewer did just before a step was composed.
pub data Presses { sprinkles: Sprinkles? = none, mishap: Mishap? = none }

pub type KeptMorning {
  pub readonly morning: Morning,
  // The presses before each step, and then those after the last.
  pub readonly meddling: List<Presses>,
  // Whether the morning has had the presses before its next step. In a replay, they wait until
  // that step is composed, so that the viewer can take over until then.
  is_caught_up: Bool = false,
}
  claim @meddling.size == @morning.plan.length() + 1

pub fn no_meddling(plan: Plan) -> List<Presses> { List.filled(plan.length() + 1, Presses {}) }

pub fn KeptMorning.new(seed: Seed) -> KeptMorning {
  morning = Morning(seed)
  KeptMorning { morning, meddling: no_meddling(morning.plan) }
}

// This is none if no viewer could have done it all.
pub fn KeptMorning.of(seed: Seed, meddling: [Presses]) -> KeptMorning? {
  morning = Morning(seed)
  if meddling.size != morning.plan.length() + 1 { return none }
  if meddling[..first_chance].any(presses => presses != Presses {}) { return none }
  var rehearsal = KeptMorning { morning, meddling }
  for presses in meddling[1..] {
    if presses.mishap is not none and not rehearsal.morning.has_room_for_mishap() { return none }
    rehearsal.advance()
  }

  rehearsal.rewound()
}

// The same morning and the same meddling, from the top.
pub fn KeptMorning.rewound(self) -> KeptMorning {
  KeptMorning { morning: Morning(@morning.plan.seed), meddling: @meddling }
}

pub fn KeptMorning.is_left_alone(self) -> Bool { @meddling.all(presses => presses == Presses {}) }

pub fn KeptMorning.advance(edit self) {
  if @morning.is_complete() { return }
  @catch_up()
  @morning.advance()
  @is_caught_up = false

  // A sprinkle that came after the last step has no step to wait for.
  if @morning.is_complete() { @catch_up() }
}

fn KeptMorning.catch_up(edit self) {
  if @is_caught_up { return }
  presses = @meddling[@morning.steps.size]
  if presses.sprinkles is some(sprinkles) { @morning.tempt(sprinkles.tooth) }
  if presses.mishap is some(mishap) { @morning.provoke(mishap) }
  @is_caught_up = true
}

// Drops the meddling that the morning hasn't had yet.
fn KeptMorning.take_over(edit self) {
  first_to_come = @morning.steps.size + (if @is_caught_up { 1 } else { 0 })
  for step in first_to_come..@meddling.size { @meddling[step] = Presses {} }
  @is_caught_up = true
}

pub fn KeptMorning.tempt(edit self, tooth: Tooth) {
  @take_over()
  edit presses = @meddling[@morning.steps.size]
  count = min((presses.sprinkles?.count else 0) + 1, most_sprinkles_counted)
  presses.sprinkles = Sprinkles { tooth, count }
  @morning.tempt(tooth)
}

pub fn KeptMorning.provoke(edit self, mishap: Mishap) {
  if not @morning.has_room_for_mishap() { return }
  @take_over()
  @meddling[@morning.steps.size].mishap = mishap
  @morning.provoke(mishap)
}

// The morning as it would play out, with no further presses.
pub fn finished(take kept: KeptMorning) -> Morning {
  while not kept.morning.is_complete() { kept.advance() }
  kept.morning
}
