// A morning that keeps its meddling, so that it can be played again. The words that its claims use
// are defined in kept/specs.stet, and what follows from them is proved in kept/proofs.stet.
import ./mishaps { Mishap }
import ./morning { Morning }
import ./plan { Plan, Seed }
import ./teeth { Tooth }

part kept/specs, kept/proofs

// An address has one letter for this count, so any more sprinkles in one step go uncounted.
const most_sprinkles_counted = 26

// The steps before this are composed as the page opens, before anything can be pressed.
const first_chance = 2

pub type SprinkleCount = Int where 1 <= it <= most_sprinkles_counted

// Each sprinkle takes the place of the one before, so the tongue only finds a step's last one.
pub data Sprinkles { tooth: Tooth, count: SprinkleCount = 1 }

// What one press of a tooth or of a mishap's button asks for.
pub type Press = sprinkles(Tooth) | mishap(Mishap)

// All that the viewer did just before a step was composed.
pub data Presses { sprinkles: Sprinkles? = none, mishap: Mishap? = none }

// One mark on the chapters' bar, and the step that it came before.
pub data ChapterMark { step: Size, press: Press }

// A press that dropped some meddling: the step that it came before, and all that was kept until
// then.
pub data Takeover { step: Size, before: List<Presses> }

// The mark that went, and whether all that a takeover had dropped came back in its place.
pub data TakenBack { mark: ChapterMark, is_rest_back: Bool }

pub type KeptMorning {
  pub readonly morning: Morning,
  // The presses before each step, and then those after the last.
  pub readonly meddling: List<Presses>,
  // Whether the morning has had the presses before its next step. In a replay, they wait until
  // that step is composed, so that the viewer can take over until then.
  is_caught_up: Bool = false,
  pub readonly takeover: Takeover? = none,  // The latest, until it's taken back.
}
  claim @meddling.size == @morning.plan.length() + 1
  claim started(@morning.plan.seed)?.plan == @morning.plan
  // A takeover is only remembered while it has a mark, and nothing before that has changed.
  claim if @takeover is some(it) {
    it.step < @meddling.size
      and it.before.size == @meddling.size
      and @meddling[it.step] != Presses {}
      and every step in 0..it.step { it.before[step] == @meddling[step] }
  }
  // However it got here, the morning is just what its seed and its kept meddling make.
  claim {
    so_far = replayed(@morning.plan.seed, @meddling, @morning.steps.size)
    presses = @meddling[@morning.steps.size]
    so_far is some(plain)
      and identical(some(@morning), if @is_caught_up { pressed(plain, presses) } else { so_far })
  }

pub fn no_meddling(plan: Plan) -> List<Presses> { List.filled(plan.length() + 1, Presses {}) }

pub fn KeptMorning.new(seed: Seed) -> KeptMorning {
  morning = Morning(seed)
  KeptMorning { morning, meddling: no_meddling(morning.plan) }
}

// This is none if no viewer could have done it all.
pub fn KeptMorning.of(seed: Seed, meddling: [Presses]) -> KeptMorning? {
  claim if result is some(kept) { kept.morning.plan.seed == seed and kept.meddling == meddling }

  morning = Morning(seed)
  if meddling.size != morning.plan.length() + 1 { return none }
  if meddling[..first_chance].any(presses => presses != Presses {}) { return none }
  var rehearsal = KeptMorning { morning, meddling }
  for presses in meddling[1..] {
    if presses.mishap is not none and not rehearsal.morning.has_room_for_mishap() { return none }
    rehearsal.advance()
  }

  rehearsal.rewound()
}

// The same morning and the same meddling, from the top.
pub fn KeptMorning.rewound(self) -> KeptMorning {
  KeptMorning { morning: Morning(@morning.plan.seed), meddling: @meddling, takeover: @takeover }
}

pub fn KeptMorning.is_left_alone(self) -> Bool { @meddling.all(presses => presses == Presses {}) }

pub fn KeptMorning.advance(edit self) {
  if @morning.is_complete() { return }
  @catch_up()
  @morning.advance()
  @is_caught_up = false

  // A sprinkle that came after the last step has no step to wait for.
  if @morning.is_complete() { @catch_up() }
}

fn KeptMorning.compose_until(edit self, step_count: Int) {
  while @morning.steps.size < step_count { @advance() }
}

// The first step whose presses the morning hasn't had yet.
fn KeptMorning.first_to_come(self) -> Int {
  @morning.steps.size + (if @is_caught_up { 1 } else { 0 })
}

fn KeptMorning.catch_up(edit self) {
  if @is_caught_up { return }
  presses = @meddling[@morning.steps.size]
  if presses.sprinkles is some(sprinkles) { @morning.tempt(sprinkles.tooth) }
  if presses.mishap is some(mishap) { @morning.provoke(mishap) }
  @is_caught_up = true
}

// Keeps a press, in place of the meddling that the morning hasn't had yet.
fn KeptMorning.take_over(edit self, press: Press) {
  require press is :sprinkles(_) or @morning.has_room_for_mishap()

  moment = @morning.steps.size
  first_to_come = @first_to_come()
  if @meddling[first_to_come..].any(presses => presses != Presses {}) {
    @takeover = Takeover { step: moment, before: @meddling }
  }

  for step in first_to_come..@meddling.size { @meddling[step] = Presses {} }
  @is_caught_up = true
  edit presses = @meddling[moment]
  match press {
    :sprinkles(tooth) => {
      count = min((presses.sprinkles?.count else 0) + 1, most_sprinkles_counted)
      presses.sprinkles = Sprinkles { tooth, count }
      @morning.tempt(tooth)
    }
    :mishap(mishap) => {
      presses.mishap = mishap
      @morning.provoke(mishap)
    }
  }

  proof later_meddling_changes_nothing(@morning.plan.seed, old @meddling, @meddling, moment)
}

pub fn KeptMorning.tempt(edit self, tooth: Tooth) {
  claim takes_over(old self, self) and @meddling[@morning.steps.size].sprinkles?.tooth == tooth
  claim @meddling[@morning.steps.size].mishap == just_had(old self).mishap

  @take_over(:sprinkles(tooth))
}

pub fn KeptMorning.provoke(edit self, mishap: Mishap) {
  claim if old @morning.has_room_for_mishap() {
    takes_over(old self, self)
      and @meddling[@morning.steps.size] == Presses { ..just_had(old self), mishap }
  } else {
    identical(self, old self)
  }

  if @morning.has_room_for_mishap() { @take_over(:mishap(mishap)) }
}

// Of two marks at one moment, the mishap counts as the later.
pub fn KeptMorning.last_mark(self) -> ChapterMark? {
  claim (result is none) == (every presses in @meddling { presses == Presses {} })
  claim if result is some(mark) {
    mark.step < @meddling.size and is_last_marked(@meddling, mark.step) and match mark.press {
      :mishap(mishap) => @meddling[mark.step].mishap == mishap
      :sprinkles(tooth) =>
        @meddling[mark.step].mishap is none and @meddling[mark.step].sprinkles?.tooth == tooth
    }
  }

  step = try @meddling.find_last_where(presses => presses != Presses {})
  presses = @meddling[step]
  if presses.mishap is some(mishap) { return ChapterMark { step, press: :mishap(mishap) } }
  ChapterMark { step, press: :sprinkles((try presses.sprinkles).tooth) }
}

// Whether taking back the last mark would return what a takeover dropped.
fn KeptMorning.would_bring_back_the_rest(self) -> Bool {
  claim result == is_down_to_its_takeover(self)

  mark = @last_mark() else return false
  presses = @meddling[mark.step]
  @takeover?.step == mark.step and (presses.sprinkles is none or presses.mishap is none)
}

// Removes the last mark. If the morning has had it, the steps from there on go too.
pub fn KeptMorning.take_back(edit self) -> TakenBack? {
  claim takes_back(old self, self) and identical(@morning.plan, old @morning.plan)
  claim tells_what_went(old self, result)
  claim if old @last_mark() is some(mark) {
    @morning.steps.size == max(1, min(mark.step, old @morning.steps.size))
  }

  claim every i, step in @morning.steps { identical(step, old @morning.steps[i]) }

  mark = try @last_mark()
  is_rest_back = @would_bring_back_the_rest()

  // A step can't be undone, so those that stay are composed again from the top.
  staying = min(mark.step, @morning.steps.size)
  var again = if is_rest_back and @takeover is some(undone) {
    @rewound_before(undone)
  } else {
    @rewound_without(mark)
  }

  again.compose_until(staying)

  // Sprinkles that the morning has had stay on their tooth, and aren't there to be taken over.
  // What has just come back is all still to come.
  if not is_rest_back and staying < @first_to_come() { again.catch_up() }
  proof steps_before_a_change_stay(self, again, staying)
  self = again
  TakenBack { mark, is_rest_back }
}

// The same morning from the top, less its last mark.
fn KeptMorning.rewound_without(self, mark: ChapterMark) -> KeptMorning {
  proved require @last_mark() == mark and not is_down_to_its_takeover(self)

  var meddling = @meddling
  match mark.press {
    :mishap(_) => meddling[mark.step].mishap = none
    :sprinkles(_) => meddling[mark.step].sprinkles = none
  }

  KeptMorning { morning: Morning(@morning.plan.seed), meddling, takeover: @takeover }
}

// The same morning from the top, with the meddling that it had until a takeover.
fn KeptMorning.rewound_before(self, takeover: Takeover) -> KeptMorning {
  proved require takeover.before.size == @meddling.size

  KeptMorning { morning: Morning(@morning.plan.seed), meddling: takeover.before }
}

// The morning as it would play out, with no further presses.
pub fn finished(take kept: KeptMorning) -> Morning {
  claim result.is_complete()
  claim every i, step in old kept.morning.steps { identical(result.steps[i], step) }

  while not kept.morning.is_complete() { kept.advance() }
  kept.morning
}
