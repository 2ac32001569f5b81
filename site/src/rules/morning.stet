// The morning as it happens, a step at a time. The picture and the sound only read its steps.
import random
import ./mishaps { Mishap, Underway }
import ./plan { Booking, Plan, Seed, are_well_booked, beat }
import ./teeth { Tooth }
import ./temptation { Pulls, Urges }
import ./tune { Slot }
import ./wobble { Sway, Wobble, ticks_per_step }

const touch_force = 9

pub data Step {
  number: Size,
  slot: Slot,
  touch: Tooth? = none,  // Where the tongue lands as the step begins.
  sway: Sway?,           // This is none once the tooth has gone.
  looseness: Size,
  mishap: Underway? = none,
  sprinkle: Tooth? = none,  // As the step begins, so its touch may eat it.
  pulls: Pulls,             // What tempts the tongue next.
}

pub type Morning {
  pub readonly plan: Plan,
  pub readonly steps: List<Step>,
  pub readonly sprinkle: Tooth? = none,
  pub readonly waiting: List<Mishap> = [],
  notes_away: Size = 0,  // Since the tongue was last at the loose tooth.
  slots: List<Slot>,
  wobble: Wobble,
  rng: random.Rng,
}
  claim 0 < @steps.size <= @plan.length()
  claim every i, step in @steps { step.number == i }
  // The tooth is in its place until the pop, whatever is done to it, and never after that.
  claim every i, step in @steps { (step.sway is none) == (i >= @plan.pop()) }
  claim every i in 1..@steps.size { follows(@steps[i - 1], @steps[i], @plan.loose) }
  // The lean never jumps from one step to the next, so nor does the pitch of a ringing note.
  claim every i in 1..@steps.size {
    if @steps[i - 1].sway is some(before) and @steps[i].sway is some(after) {
      after[0] == before[ticks_per_step]
    }
  }
  claim @steps[@steps.size - 1].looseness == @wobble.looseness
  claim if @steps[@steps.size - 1].sway is some(leans) { leans[ticks_per_step] == @wobble.lean }
  // The tongue has kept to the tune so far, and is already tempted toward the next note.
  claim tune.fills(@slots, @plan) and tune.are_held(@slots)
  claim every i, step in @steps { step.slot == @slots[i] and keeps_to_the_tune(step, @plan) }
  claim if @slots.get(@steps.size) is some(next) {
    pulls = @steps[@steps.size - 1].pulls
    temptation.leads_to(pulls, next, @plan.scene_at(@steps.size), @plan.loose)
  }
  // No meddling crowds out a booked mishap, or pushes one into the countdown.
  claim are_well_booked(@plan.bookings, @plan.strains)
  claim every booking in @plan.bookings { is_honored(booking, @steps, @waiting) }
  claim every i, step in @steps {
    if step.mishap is some(underway) { can_begin(i - underway.age, @plan) }
  }
  claim every i in 1..@steps.size { runs_its_course(@steps[i - 1].mishap, @steps[i].mishap) }
  // At most one waits, and it gets its turn by the time that the next booking is due.
  claim @waiting.size <= 1
  claim if @waiting.size == 1 { can_begin(next_turn(@steps), @plan) }
  claim if @waiting.size == 1 {
    every booking in @plan.bookings {
      booking.due < @steps.size or next_turn(@steps) <= booking.due
    }
  }

// Every touch loosens the tooth, and so does every mishap. Nothing else does, and nothing tightens
// it. The tongue only goes where it was tempted.
spec fn follows(before: Step, step: Step, loose: Tooth) -> Bool {
  is_struck = step.mishap is some(underway) and underway.age == mishaps.strike_age
  is_knocked = step.sway is not none and (step.touch == loose or is_struck)
  (if is_knocked { step.looseness > before.looseness } else { step.looseness == before.looseness })
    and (if step.touch is some(tooth) { before.pulls[tooth] > 0 } else { true })
}

// The tongue ducks for the last ten steps of a mishap.
pub spec fn is_ducking(step: Step) -> Bool { step.mishap is some(underway) and underway.age >= 8 }

// The tongue plays the tune's rhythm, unless it's ducking. It may stray to any tooth, but not from
// the loose tooth's place once the countdown has begun.
spec fn keeps_to_the_tune(step: Step, plan: Plan) -> Bool {
  if step.slot.note is none or is_ducking(step) { return step.touch is none }
  is_fated = step.slot.note == plan.loose and plan.scene_at(step.number) is :countdown | :triumph
  if is_fated { step.touch == plan.loose } else { step.touch is not none }
}

// A mishap begins on a beat, in time to be over by the countdown.
spec fn can_begin(number: Int, plan: Plan) -> Bool {
  number % beat == 0 and number + mishaps.length <= plan.countdown()
}

// A mishap plays out from its first step to its last, before another can begin.
spec fn runs_its_course(before: Underway?, after: Underway?) -> Bool {
  if before is some(underway) and underway.age + 1 < mishaps.length {
    return after is some(later)
      and later.mishap == underway.mishap
      and later.age == underway.age + 1
  }

  after is none or after?.age == 0
}

// The step at which a waiting mishap would begin.
spec fn next_turn(steps: [Step]) -> Int {
  underway = steps[steps.size - 1].mishap else return (steps.size + beat - 1) / beat * beat
  steps.size - 1 - underway.age + mishaps.length
}

spec fn has_struck(mishap: Mishap, steps: [Step]) -> Bool {
  any step in steps {
    step.mishap?.mishap == mishap and step.mishap?.age == mishaps.strike_age
  }
}

// A booked mishap is still to come, or is next in turn, or is winding up, or has struck.
spec fn is_honored(booking: Booking, steps: [Step], waiting: [Mishap]) -> Bool {
  is_winding_up = steps[steps.size - 1].mishap is some(underway)
    and underway.mishap == booking.mishap
    and underway.age < mishaps.strike_age
  booking.due >= steps.size
    or waiting.first() == booking.mishap
    or is_winding_up
    or has_struck(booking.mishap, steps)
}

// In any morning the apple and the sneeze both strike, and no mishap interrupts the photographer.
pub proof fn mishaps_come_before_the_countdown(morning: Morning) {
  claim if morning.steps.size > morning.plan.countdown() {
    has_struck(:apple, morning.steps) and has_struck(:sneeze, morning.steps)
  }

  claim every i, step in morning.steps { i < morning.plan.countdown() or step.mishap is none }
}

pub fn Morning.new(seed: Seed) -> Morning {
  claim result.plan.seed == seed and result.steps.size == 1

  plan = Plan(seed)
  slots = tune.compose(plan)
  var wobble = Wobble(plan.side)
  urges = Urges { loose: plan.loose, looseness: wobble.looseness, notes_away: 0 }
  first = Step {
    number: 0,
    slot: slots[0],
    sway: wobble.swing(),
    looseness: wobble.looseness,
    pulls: next_pulls(plan, slots, 0, urges),
  }

  Morning { plan, steps: [first], slots, wobble, rng: random.stream(seed, 2) }
}

pub fn Morning.is_complete(self) -> Bool { @steps.size == @plan.length() }

// Composes one more step, unless the morning is complete.
pub fn Morning.advance(edit self) {
  claim @steps.size == min(old @steps.size + 1, @plan.length())
  claim every i, step in old @steps { identical(@steps[i], step) }
  claim identical(@plan, old @plan)

  if @is_complete() { return }
  number = @steps.size
  mishap = next_mishap(edit @waiting, @plan, @steps)
  slot = @slots[number]
  touch = next_touch(edit @rng, slot, mishap, @steps[number - 1].pulls)
  sprinkle = @sprinkle
  if touch == sprinkle { @sprinkle = none }
  if touch is some(tooth) {
    @notes_away = if tooth == @plan.loose { 0 } else { @notes_away + 1 }
  }

  var sway: Sway? = none
  if number < @plan.pop() {
    if touch == @plan.loose { @wobble.knock(touch_force) }
    if mishap is some(underway) and underway.is_striking() { @wobble.knock(underway.mishap.force) }
    sway = @wobble.swing()
  }

  looseness = @wobble.looseness
  urges = Urges { loose: @plan.loose, looseness, notes_away: @notes_away, sprinkle: @sprinkle }
  pulls = next_pulls(@plan, @slots, number, urges)
  @steps.push(Step { number, slot, touch, sway, looseness, mishap, sprinkle, pulls })
}

// Mishaps take turns, and each begins on a beat.
fn next_mishap(edit waiting: List<Mishap>, plan: Plan, steps: [Step]) -> Underway? {
  number = steps.size
  if plan.bookings.first_where(booking => booking.due == number) is some(booking) {
    waiting.push(booking.mishap)
  }

  if steps[number - 1].mishap is some(underway) and underway.age + 1 < mishaps.length {
    return Underway { ..underway, age: underway.age + 1 }
  }

  if waiting.is_empty() or number % beat != 0 { return none }
  Underway { mishap: waiting.remove(0), age: 0 }
}

fn next_touch(edit rng: random.Rng, slot: Slot, mishap: Underway?, pulls: Pulls) -> Tooth? {
  if slot.note is none { return none }
  if mishap is some(underway) and underway.scares_tongue() { return none }
  temptation.choose(pulls, u32.wrap(rng.next()))
}

fn next_pulls(plan: Plan, slots: [Slot], after: Size, urges: Urges) -> Pulls {
  claim if slots.get(after + 1) is some(slot) {
    temptation.leads_to(result, slot, plan.scene_at(after + 1), urges.loose)
  }

  rests =
    slots[after + 1..].find_where(slot => slot.note is not none) else return temptation.no_pulls()
  next = after + 1 + rests
  temptation.weigh(slots[next], plan.scene_at(next), urges)
}

// Puts a sprinkle of sugar on a tooth, where it stays until the tongue has had it.
pub fn Morning.tempt(edit self, tooth: Tooth) {
  claim identical(self, Morning { ..old self, sprinkle: tooth })

  @sprinkle = tooth
}

// There's only room for a mishap if no other is in the way, and it would end before the countdown.
pub fn Morning.has_room_for_mishap(self) -> Bool {
  @waiting.is_empty()
    and @steps[@steps.size - 1].mishap is none
    and @steps.size + beat + mishaps.length <= @plan.countdown()
}

pub fn Morning.provoke(edit self, mishap: Mishap) {
  claim identical(self, Morning { ..old self, waiting: @waiting })
  claim if old @has_room_for_mishap() { @waiting == [mishap] } else { @waiting == old @waiting }

  if @has_room_for_mishap() { @waiting.push(mishap) }
}
