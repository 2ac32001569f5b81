// A morning that keeps its meddling, so that it can be played again.
import ./mishaps { Mishap }
import ./morning { Morning }
import ./plan { Plan, Seed }
import ./teeth { Tooth }

// An address has one letter for this count, so any more sprinkles in one step go uncounted.
const most_sprinkles_counted = 26

// The steps before this are composed as the page opens, before anything can be pressed.
const first_chance = 2

pub type SprinkleCount = Int where 1 <= it <= most_sprinkles_counted

// Each sprinkle takes the place of the one before, so the tongue only finds a step's last one.
pub data Sprinkles { tooth: Tooth, count: SprinkleCount = 1 }

// What the viewer did just before a step was composed.
pub data Presses { sprinkles: Sprinkles? = none, mishap: Mishap? = none }

// One mark on the chapters' bar, and the step that it came before.
pub data Mark { step: Size, kind: MarkKind }
pub type MarkKind = sprinkles(Tooth) | mishap(Mishap)

// A press that dropped some meddling: the step that it came before, and all that was kept until
// then.
pub data Takeover { step: Size, before: List<Presses> }

pub type KeptMorning {
  pub readonly morning: Morning,
  // The presses before each step, and then those after the last.
  pub readonly meddling: List<Presses>,
  // Whether the morning has had the presses before its next step. In a replay, they wait until
  // that step is composed, so that the viewer can take over until then.
  is_caught_up: Bool = false,
  pub readonly takeover: Takeover? = none,  // The latest, until it's taken back.
}
  claim @meddling.size == @morning.plan.length() + 1
  claim started(@morning.plan.seed)?.plan == @morning.plan
  // A takeover is only remembered while it has a mark, and nothing before that has changed.
  claim if @takeover is some(it) {
    it.step < @meddling.size
      and it.before.size == @meddling.size
      and @meddling[it.step] != Presses {}
      and every step in 0..it.step { it.before[step] == @meddling[step] }
  }
  // However it got here, the morning is just what its seed and its kept meddling make.
  claim {
    so_far = replayed(@morning.plan.seed, @meddling, @morning.steps.size)
    presses = @meddling[@morning.steps.size]
    so_far is some(plain)
      and identical(some(@morning), if @is_caught_up { pressed(plain, presses) } else { so_far })
  }

// These three are for the claims, which take a call that panics to give none.
fn started(seed: Seed) -> Morning? { Morning(seed) }

fn pressed(take morning: Morning, presses: Presses) -> Morning? {
  if presses.sprinkles is some(sprinkles) { morning.tempt(sprinkles.tooth) }
  if presses.mishap is some(mishap) { morning.provoke(mishap) }
  morning
}

fn advanced(take morning: Morning) -> Morning? {
  morning.advance()
  morning
}

// The first so many steps, played straight through from the top.
spec fn replayed(seed: Seed, meddling: [Presses], step_count: Int) -> Morning? {
  if step_count <= 1 or step_count > meddling.size { return started(seed) }
  advanced(try pressed(try replayed(seed, meddling, step_count - 1), meddling[step_count - 1]))
}

proof fn later_meddling_changes_nothing(seed: Seed, a: [Presses], b: [Presses], step_count: Int) {
  require step_count <= a.size and step_count <= b.size
  require every step in 0..step_count { a[step] == b[step] }
  claim identical(replayed(seed, a, step_count), replayed(seed, b, step_count))

  if step_count > 1 { later_meddling_changes_nothing(seed, a, b, step_count - 1) }
}

proof fn earlier_steps_stay(seed: Seed, meddling: [Presses], fewer: Int, more: Int, step: Size) {
  require 1 <= fewer <= more <= meddling.size
  claim if replayed(seed, meddling, more) is some(later) {
    replayed(seed, meddling, fewer) is some(earlier)
      and if step < earlier.steps.size {
        step < later.steps.size and identical(later.steps[step], earlier.steps[step])
      }
  }

  if fewer < more { earlier_steps_stay(seed, meddling, fewer, more - 1, step) }
}

// A replay never differs from the morning as it was first played, whenever either was meddled with,
// skipped or rewound. The same seed and the same kept meddling are enough.
pub proof fn plays_as_it_first_did(first: KeptMorning, again: KeptMorning, step: Size) {
  require first.morning.plan.seed == again.morning.plan.seed and first.meddling == again.meddling
  require step < first.morning.steps.size and step < again.morning.steps.size
  claim identical(again.morning.steps[step], first.morning.steps[step])

  (a, b) = (first.morning.steps.size, again.morning.steps.size)
  earlier_steps_stay(first.morning.plan.seed, first.meddling, min(a, b), max(a, b), step)
}

// What has been composed keeps its meddling, and there's none after the press.
pub spec fn takes_over(before: KeptMorning, after: KeptMorning) -> Bool {
  moment = before.morning.steps.size
  remembers_what_it_dropped(before, after)
    and after.meddling.size == before.meddling.size
    and every step, presses in after.meddling {
      (if step < moment { presses == before.meddling[step] })
        and (if step > moment { presses == Presses {} })
    }
}

// A press only becomes the latest takeover if it drops something.
spec fn remembers_what_it_dropped(before: KeptMorning, after: KeptMorning) -> Bool {
  moment = before.morning.steps.size
  has_dropped = any step, presses in before.meddling {
    presses != Presses {} and (step > moment or (step == moment and not before.is_caught_up))
  }

  if not has_dropped { return after.takeover == before.takeover }
  after.takeover is some(it) and it.step == moment and it.before == before.meddling
}

// The presses before the next step that the morning has already had. Another press joins them.
spec fn just_had(kept: KeptMorning) -> Presses {
  if kept.is_caught_up { kept.meddling[kept.morning.steps.size] } else { Presses {} }
}

spec fn is_last_marked(meddling: [Presses], moment: Size) -> Bool {
  every step, presses in meddling {
    (if step == moment { presses != Presses {} }) and (if step > moment { presses == Presses {} })
  }
}

// The last marked moment loses its mishap, or else all its sprinkles. No other moment changes.
spec fn loses_last_mark(before: [Presses], after: [Presses]) -> Bool {
  after.size == before.size and every step, presses in before {
    left = if presses.mishap is none { none } else { presses.sprinkles }
    after[step] == if is_last_marked(before, step) { Presses { sprinkles: left } } else { presses }
  }
}

spec fn mark_count(meddling: [Presses]) -> Int {
  meddling.count(presses => presses.sprinkles is not none)
    + meddling.count(presses => presses.mishap is not none)
}

// Only one mark is left from the latest takeover's moment on.
spec fn is_down_to_its_takeover(kept: KeptMorning) -> Bool {
  kept.takeover is some(it)
    and is_last_marked(kept.meddling, it.step)
    and (kept.meddling[it.step].sprinkles is none) != (kept.meddling[it.step].mishap is none)
}

// One mark goes. If that's the last of a takeover, the meddling is again what it was before that.
pub spec fn takes_back(before: KeptMorning, after: KeptMorning) -> Bool {
  if is_down_to_its_takeover(before) {
    return before.takeover is some(it) and after.meddling == it.before and after.takeover is none
  }

  loses_last_mark(before.meddling, after.meddling)
    and mark_count(after.meddling) == max(0, mark_count(before.meddling) - 1)
    and after.takeover == before.takeover
}

pub fn no_meddling(plan: Plan) -> List<Presses> { List.filled(plan.length() + 1, Presses {}) }

pub fn KeptMorning.new(seed: Seed) -> KeptMorning {
  morning = Morning(seed)
  KeptMorning { morning, meddling: no_meddling(morning.plan) }
}

// This is none if no viewer could have done it all.
pub fn KeptMorning.of(seed: Seed, meddling: [Presses]) -> KeptMorning? {
  claim if result is some(kept) { kept.morning.plan.seed == seed and kept.meddling == meddling }

  morning = Morning(seed)
  if meddling.size != morning.plan.length() + 1 { return none }
  if meddling[..first_chance].any(presses => presses != Presses {}) { return none }
  var rehearsal = KeptMorning { morning, meddling }
  for presses in meddling[1..] {
    if presses.mishap is not none and not rehearsal.morning.has_room_for_mishap() { return none }
    rehearsal.advance()
  }

  rehearsal.rewound()
}

// The same morning and the same meddling, from the top.
pub fn KeptMorning.rewound(self) -> KeptMorning {
  KeptMorning { morning: Morning(@morning.plan.seed), meddling: @meddling, takeover: @takeover }
}

pub fn KeptMorning.is_left_alone(self) -> Bool { @meddling.all(presses => presses == Presses {}) }

pub fn KeptMorning.advance(edit self) {
  if @morning.is_complete() { return }
  @catch_up()
  @morning.advance()
  @is_caught_up = false

  // A sprinkle that came after the last step has no step to wait for.
  if @morning.is_complete() { @catch_up() }
}

fn KeptMorning.catch_up(edit self) {
  if @is_caught_up { return }
  presses = @meddling[@morning.steps.size]
  if presses.sprinkles is some(sprinkles) { @morning.tempt(sprinkles.tooth) }
  if presses.mishap is some(mishap) { @morning.provoke(mishap) }
  @is_caught_up = true
}

// Keeps a press, in place of the meddling that the morning hasn't had yet.
fn KeptMorning.take_over(edit self, press: MarkKind) {
  require press is :sprinkles(_) or @morning.has_room_for_mishap()

  moment = @morning.steps.size
  first_to_come = moment + (if @is_caught_up { 1 } else { 0 })
  if @meddling[first_to_come..].any(presses => presses != Presses {}) {
    @takeover = Takeover { step: moment, before: @meddling }
  }

  for step in first_to_come..@meddling.size { @meddling[step] = Presses {} }
  @is_caught_up = true
  edit presses = @meddling[moment]
  match press {
    :sprinkles(tooth) => {
      count = min((presses.sprinkles?.count else 0) + 1, most_sprinkles_counted)
      presses.sprinkles = Sprinkles { tooth, count }
      @morning.tempt(tooth)
    }
    :mishap(mishap) => {
      presses.mishap = mishap
      @morning.provoke(mishap)
    }
  }

  proof later_meddling_changes_nothing(@morning.plan.seed, old @meddling, @meddling, moment)
}

pub fn KeptMorning.tempt(edit self, tooth: Tooth) {
  claim takes_over(old self, self) and @meddling[@morning.steps.size].sprinkles?.tooth == tooth
  claim @meddling[@morning.steps.size].mishap == just_had(old self).mishap

  @take_over(:sprinkles(tooth))
}

pub fn KeptMorning.provoke(edit self, mishap: Mishap) {
  claim if old @morning.has_room_for_mishap() {
    takes_over(old self, self)
      and @meddling[@morning.steps.size] == Presses { ..just_had(old self), mishap }
  } else {
    identical(self, old self)
  }

  if @morning.has_room_for_mishap() { @take_over(:mishap(mishap)) }
}

// Of two marks at one moment, the mishap counts as the later.
pub fn KeptMorning.last_mark(self) -> Mark? {
  claim (result is none) == (every presses in @meddling { presses == Presses {} })
  claim if result is some(mark) {
    mark.step < @meddling.size and is_last_marked(@meddling, mark.step) and match mark.kind {
      :mishap(mishap) => @meddling[mark.step].mishap == mishap
      :sprinkles(tooth) =>
        @meddling[mark.step].mishap is none and @meddling[mark.step].sprinkles?.tooth == tooth
    }
  }

  step = try @meddling.find_last_where(presses => presses != Presses {})
  presses = @meddling[step]
  if presses.mishap is some(mishap) { return Mark { step, kind: :mishap(mishap) } }
  Mark { step, kind: :sprinkles((try presses.sprinkles).tooth) }
}

// Whether taking back the last mark would return what a takeover dropped.
pub fn KeptMorning.would_bring_back_the_rest(self) -> Bool {
  claim result == is_down_to_its_takeover(self)

  mark = @last_mark() else return false
  presses = @meddling[mark.step]
  @takeover?.step == mark.step and (presses.sprinkles is none or presses.mishap is none)
}

// Removes the last mark. If the morning has had it, the steps from there on go too.
pub fn KeptMorning.take_back(edit self) {
  claim takes_back(old self, self) and identical(@morning.plan, old @morning.plan)
  claim if old @last_mark() is some(mark) {
    @morning.steps.size == max(1, min(mark.step, old @morning.steps.size))
  }

  claim every i, step in @morning.steps { identical(step, old @morning.steps[i]) }

  mark = @last_mark() else return
  is_rest_back = @would_bring_back_the_rest()
  var meddling = @meddling, takeover = @takeover
  match mark.kind {
    :mishap(_) => meddling[mark.step].mishap = none
    :sprinkles(_) => meddling[mark.step].sprinkles = none
  }

  if is_rest_back and takeover.take() is some(undone) { meddling = undone.before }

  // A step can't be undone, so those that stay are composed again.
  var again = KeptMorning { morning: Morning(@morning.plan.seed), meddling, takeover }
  while again.morning.steps.size < min(mark.step, @morning.steps.size) { again.advance() }

  // Sprinkles that the morning has had stay on their tooth, and aren't there to be taken over.
  // What has just come back is all still to come.
  if not is_rest_back and (@is_caught_up or mark.step < @morning.steps.size) { again.catch_up() }
  spec seed = @morning.plan.seed
  spec staying = again.morning.steps.size
  proof later_meddling_changes_nothing(seed, @meddling, again.meddling, min(mark.step, staying))
  prove every i in 0..staying { identical(again.morning.steps[i], @morning.steps[i]) } by {
    earlier_steps_stay(seed, @meddling, staying, @morning.steps.size, i)
  }

  self = again
}

// These two are for the claim below.
fn after_press(take kept: KeptMorning, press: MarkKind) -> KeptMorning? {
  match press {
    :sprinkles(tooth) => kept.tempt(tooth)
    :mishap(mishap) => kept.provoke(mishap)
  }

  kept
}

fn after_taking_back(take kept: KeptMorning) -> KeptMorning? {
  kept.take_back()
  kept
}

// Taking back a press leaves exactly the meddling that was there before it. That leaves out a press
// that's refused, and one that joins others which the morning has just had.
pub proof fn a_stray_press_loses_nothing(kept: KeptMorning, press: MarkKind) {
  require press is :sprinkles(_) or kept.morning.has_room_for_mishap()
  require just_had(kept) == Presses {}
  claim if after_press(kept, press) is some(meddled) and after_taking_back(meddled) is some(after) {
    after.meddling == kept.meddling
  }

  moment = kept.morning.steps.size
  meddled = after_press(kept, press) else return
  prove takes_over(kept, meddled) and is_last_marked(meddled.meddling, moment)
  after = after_taking_back(meddled) else return
  prove takes_back(meddled, after)
  prove every step, presses in kept.meddling { after.meddling[step] == presses }
}

// The morning as it would play out, with no further presses.
pub fn finished(take kept: KeptMorning) -> Morning {
  claim result.is_complete()
  claim every i, step in old kept.morning.steps { identical(result.steps[i], step) }

  while not kept.morning.is_complete() { kept.advance() }
  kept.morning
}
