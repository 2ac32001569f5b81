// Plays a morning, and keeps its picture and its sound together. Times are in milliseconds.
import ./rules/instant { Instant }
import ./rules/kept { KeptMorning, Presses, TakenBack, takes_back, takes_over, tells_what_went }
import ./rules/mishaps { Mishap }
import ./rules/morning { Morning, Step }
import ./rules/plan { Plan, Seed }
import ./rules/teeth { Tooth }

pub type Phase = ready | playing | paused | finished

// A step for the speaker to play, so that it's heard after `delay`. It joins on to the cue before,
// unless the clock has been set or put back between them.
pub data Cue { plan: Plan, step: Step, delay: Int, joins_on: Bool }

// What a press does to the sound. To stop or to restart, the speaker drops the cues that it has.
pub type Interruption = goes_on | stops | restarts

// What Take it back does to the sound, and what it took. That's none if there was no mark.
pub data Undoing { sound: Interruption, taken: TakenBack? }

// The speaker gets at least this long to synthesize a step, on top of its latency.
const notice = 70

// The sound is sent this much further ahead, so that a slow frame leaves no hole in it.
const longest_frame = 250

pub type Playback {
  pub readonly kept: KeptMorning,
  pub readonly phase: Phase = :ready,
  pub readonly is_muted: Bool = false,
  pub readonly is_covered: Bool = false,  // By a dialog or another tab, or for want of graphics.
  position: Size = 0,  // How far into the morning the picture is.
  origin: Int? = none,  // When step 0 falls on the screen's clock. A start's first frame sets it.
  next_to_sound: Size = 0,
}
  // The picture never gets past a step that hasn't been cued.
  claim @position <= @next_to_sound * @kept.morning.plan.step_ms
  // A morning is never called over before its last step has been shown.
  claim if @phase == :finished {
    @position == @kept.morning.plan.length() * @kept.morning.plan.step_ms
  }
  // Whatever has been cued is composed, and so can't change. So is the step after the one on show.
  claim @next_to_sound <= @kept.morning.steps.size
  claim @kept.morning.steps.size
    >= min(@position / @kept.morning.plan.step_ms + 2, @kept.morning.plan.length())

// It's the same morning, with perhaps some more steps.
spec fn carries_on(before: Morning, after: Morning) -> Bool {
  identical(after.plan, before.plan)
    and after.steps.size >= before.steps.size
    and every i, step in before.steps { identical(after.steps[i], step) }
}

spec fn is_moving(show: Playback) -> Bool { show.phase == :playing and not show.is_covered }
spec fn is_sounding(show: Playback) -> Bool { is_moving(show) and not show.is_muted }

// After a press, the speaker only keeps its cues if they're still right. Otherwise it either stays
// silent, or begins again with the first step that the picture will come to.
spec fn stays_together(before: Playback, after: Playback, sound: Interruption) -> Bool {
  step_ms = after.kept.morning.plan.step_ms
  match sound {
    :goes_on => carries_on(before.kept.morning, after.kept.morning)
      and (after.phase, after.is_muted) == (before.phase, before.is_muted)
      and (after.position, after.origin) == (before.position, before.origin)
      and (after.is_covered, after.next_to_sound) == (before.is_covered, before.next_to_sound)
    :stops => not is_sounding(after)
    :restarts => after.phase == :playing
      and after.origin is none
      and 0 <= after.next_to_sound * step_ms - after.position < step_ms
  }
}

spec fn keeps_its_place(before: Playback, after: Playback) -> Bool {
  carries_on(before.kept.morning, after.kept.morning) and after.position == before.position
}

// Only Mute turns the sound back on, and only `set_covered` uncovers the model.
spec fn keeps_its_silence(before: Playback, after: Playback) -> Bool {
  (after.is_muted, after.is_covered) == (before.is_muted, before.is_covered)
}

// Only a sprinkle, a mishap or taking one back changes what's kept of a morning.
spec fn keeps_its_meddling(before: Playback, after: Playback) -> Bool {
  after.kept.meddling == before.kept.meddling and after.kept.takeover == before.kept.takeover
}

pub fn Playback.new(take kept: KeptMorning) -> Playback {
  compose_through(edit kept, 1)
  Playback { kept }
}

pub fn Playback.instant(self) -> Instant {
  Instant(@kept.morning, F64(@position) / F64(@kept.morning.plan.step_ms))
}

fn compose_through(edit kept: KeptMorning, step: Int) {
  claim carries_on(old kept.morning, kept.morning) and kept.meddling == old kept.meddling
  claim kept.takeover == old kept.takeover
  claim kept.morning.steps.size >= min(step + 1, kept.morning.plan.length())

  while kept.morning.steps.size <= step and not kept.morning.is_complete() { kept.advance() }
}

// `frame` is when the frame was due, which may be well before `now`.
pub fn Playback.show_frame(edit self, frame: Int, now: Int, latency: Size) -> List<Cue> {
  claim carries_on(old @kept.morning, @kept.morning) and keeps_its_silence(old self, self)
  claim keeps_its_meddling(old self, self)
  claim @phase == old @phase or @phase == :finished
  claim if not is_moving(old self) { identical(self, old self) }

  // The cues are this morning's next steps, in order, and none is left out or late.
  spec first = old @next_to_sound
  claim result.size == if is_sounding(old self) { @next_to_sound - first } else { 0 }
  claim every i, cue in result {
    identical(cue.plan, @kept.morning.plan)
      and identical(cue.step, @kept.morning.steps[first + i])
      and cue.delay >= latency + 70
  }

  // The sound and the picture go by one clock, and the next quarter of a second has been cued.
  claim if is_moving(old self) {
    (steps, ms) = (@kept.morning.plan.length(), @kept.morning.plan.step_ms)
    @origin is some(zero)
      and (every i, cue in result { now + cue.delay == zero + (first + i) * ms })
      and @position == min(max(frame - zero, old @position), steps * ms)
      and (@next_to_sound == steps or zero + @next_to_sound * ms >= now + latency + 70 + 250)
  }

  // That clock is only put back when a step would be late, and then the speaker is told.
  claim every i, cue in result { cue.joins_on == (i > 0 or @origin == old @origin) }
  claim old @origin is none or @origin == old @origin or @next_to_sound > first
  claim if old @origin is some(zero) {
    @origin == zero or zero + first * @kept.morning.plan.step_ms < max(frame, now) + latency + 70
  }

  if @phase != :playing or @is_covered { return [] }
  (length, step_ms) = (@kept.morning.plan.length(), @kept.morning.plan.step_ms)
  soonest = max(frame, now) + latency + notice

  // If the next step can't be heard in time, the whole morning is put back, and the picture waits.
  var origin = @origin else (frame - @position)
  if @next_to_sound < length { origin = max(origin, soonest - @next_to_sound * step_ms) }
  keeps_time = @origin == origin
  @origin = origin

  var cues = List<Cue>()
  while @next_to_sound < length {
    due = origin + @next_to_sound * step_ms
    if due >= soonest + longest_frame { break }
    compose_through(edit @kept, @next_to_sound)
    cues.push(Cue {
      plan: @kept.morning.plan,
      step: @kept.morning.steps[@next_to_sound],
      delay: due - now,
      joins_on: keeps_time or not cues.is_empty(),
    })

    @next_to_sound += 1
  }

  // The morning is composed a step ahead, so that the tongue has time to reach its next tooth.
  @position = (frame - origin).clamp(@position, length * step_ms)
  compose_through(edit @kept, @position / step_ms + 1)
  if @position == length * step_ms { @phase = :finished }
  if @is_muted { [] } else { cues }
}

fn Playback.start(edit self, take kept: KeptMorning, position: Size) -> Interruption {
  require position <= kept.morning.plan.length() * kept.morning.plan.step_ms

  step_ms = kept.morning.plan.step_ms
  compose_through(edit kept, position / step_ms + 1)
  self = Playback {
    kept,
    phase: :playing,
    is_muted: @is_muted,
    is_covered: @is_covered,
    position,
    next_to_sound: position.ceil_div(step_ms),
  }

  :restarts
}

pub fn Playback.start_morning(edit self, seed: Seed) -> Interruption {
  claim stays_together(old self, self, result) and keeps_its_silence(old self, self)
  claim result == :restarts and @kept.morning.plan.seed == seed and @position == 0
  claim @kept.takeover is none and every presses in @kept.meddling { presses == Presses {} }

  @start(KeptMorning(seed), 0)
}

pub fn Playback.wait_at_start(edit self, take kept: KeptMorning) -> Interruption {
  claim stays_together(old self, self, result) and keeps_its_silence(old self, self)
  claim result == :stops and @phase == :ready and @position == 0
  claim carries_on(old kept.morning, @kept.morning) and @kept.meddling == old kept.meddling
  claim @kept.takeover == old kept.takeover

  self = Playback { ..Playback(kept), is_muted: @is_muted, is_covered: @is_covered }
  :stops
}

// Going back starts the morning afresh from its seed, and replays its meddling.
pub fn Playback.skip_to(edit self, step: Size) -> Interruption {
  require step < @kept.morning.plan.length()
  claim stays_together(old self, self, result) and keeps_its_silence(old self, self)
  claim result == :restarts and @kept.morning.plan.seed == old @kept.morning.plan.seed
  claim @position == step * @kept.morning.plan.step_ms and keeps_its_meddling(old self, self)

  is_back = step * @kept.morning.plan.step_ms < @position
  kept = if is_back { @kept.rewound() } else { @kept }
  @start(kept, step * kept.morning.plan.step_ms)
}

pub fn Playback.play_or_pause(edit self) -> Interruption {
  claim stays_together(old self, self, result) and keeps_its_silence(old self, self)
  claim (@phase == :playing) == (old @phase != :playing)
  claim old @phase == :finished or keeps_its_place(old self, self)
  claim @kept.morning.plan.seed == old @kept.morning.plan.seed
    and keeps_its_meddling(old self, self)

  match @phase {
    :playing => {
      @phase = :paused
      :stops
    }
    :ready | :paused => @start(@kept, @position)
    :finished => @skip_to(0)
  }
}

pub fn Playback.toggle_sound(edit self) -> Interruption {
  claim stays_together(old self, self, result) and keeps_its_place(old self, self)
  claim @is_muted != old @is_muted and @is_covered == old @is_covered and @phase == old @phase
  claim keeps_its_meddling(old self, self)

  @is_muted = not @is_muted
  if @phase == :playing and not @is_muted { @start(@kept, @position) } else { :stops }
}

// No touch can be seen while the model is covered, so the morning waits.
pub fn Playback.set_covered(edit self, is_covered: Bool) -> Interruption {
  claim stays_together(old self, self, result) and keeps_its_place(old self, self)
  claim @is_covered == is_covered and @is_muted == old @is_muted and @phase == old @phase
  claim keeps_its_meddling(old self, self)

  @is_covered = is_covered
  if @phase == :playing and not is_covered { @start(@kept, @position) } else { :stops }
}

// Meddling sets a waiting morning going, so that there's something to see.
pub fn Playback.tempt(edit self, tooth: Tooth) -> Interruption {
  claim stays_together(old self, self, result) and keeps_its_place(old self, self)
  claim keeps_its_silence(old self, self)
  claim old @phase == :finished or (@kept.morning.sprinkle == tooth and @phase == :playing)
  claim if old @phase == :finished {
    identical(self, old self)
  } else {
    takes_over(old @kept, @kept)
      and @kept.meddling[old @kept.morning.steps.size].sprinkles?.tooth == tooth
  }

  if @phase == :finished { return :goes_on }
  @kept.tempt(tooth)
  if @phase == :playing { :goes_on } else { @start(@kept, @position) }
}

pub fn Playback.provoke(edit self, mishap: Mishap) -> Interruption {
  claim stays_together(old self, self, result) and keeps_its_place(old self, self)
  claim keeps_its_silence(old self, self)
  claim if old @kept.morning.has_room_for_mishap() {
    @kept.morning.waiting == [mishap] and @phase == :playing
  }

  claim if old @kept.morning.has_room_for_mishap() {
    takes_over(old @kept, @kept) and @kept.meddling[old @kept.morning.steps.size].mishap == mishap
  } else {
    identical(self, old self)
  }

  if not @kept.morning.has_room_for_mishap() { return :goes_on }
  @kept.provoke(mishap)
  if @phase == :playing { :goes_on } else { @start(@kept, @position) }
}

// What has been shown can't be changed, so the morning goes back to a mark that it has passed.
pub fn Playback.take_back(edit self) -> Undoing {
  claim stays_together(old self, self, result.sound) and keeps_its_silence(old self, self)
  claim takes_back(old @kept, @kept) and tells_what_went(old @kept, result.taken)
  claim @phase == old @phase or (old @phase == :finished and @phase == :paused)
  claim if old @kept.last_mark() is some(mark) {
    @position == min(old @position, mark.step * @kept.morning.plan.step_ms)
      and (result.sound == :goes_on) == (mark.step >= old @kept.morning.steps.size)
  } else {
    identical(self, old self) and result.sound == :goes_on
  }

  // The morning's own mishaps are booked in its plan, and nothing behind the picture is rewritten.
  claim identical(@kept.morning.plan, old @kept.morning.plan)
  claim every i, step in old @kept.morning.steps {
    if i * @kept.morning.plan.step_ms < @position { identical(@kept.morning.steps[i], step) }
  }

  mark = @kept.last_mark() else return Undoing { sound: :goes_on, taken: none }
  var kept = @kept
  taken = kept.take_back()
  if mark.step >= @kept.morning.steps.size {
    @kept = kept
    return Undoing { sound: :goes_on, taken }
  }

  phase = @phase
  sound = @start(kept, min(@position, mark.step * kept.morning.plan.step_ms))
  if phase == :playing { return Undoing { sound, taken } }
  @phase = if phase == :finished { :paused } else { phase }
  Undoing { sound: :stops, taken }
}
