// Plays a morning, and keeps its picture and its sound together. Times are in milliseconds.
import ./rules/instant { Instant }
import ./rules/mishaps { Mishap }
import ./rules/morning { Morning, Step }
import ./rules/plan { Plan, Seed }
import ./rules/teeth { Tooth }

pub type Phase = ready | playing | paused | finished

// A step for the speaker to play, so that it's heard after `delay`.
pub data Cue { plan: Plan, step: Step, delay: Int }

// What a press does to the sound. To stop or to restart, the speaker drops the cues that it has.
pub type Interruption = goes_on | stops | restarts

// The speaker gets at least this long to synthesize a step, on top of its latency.
const notice = 70

// The sound is sent this much further ahead, so that a slow frame leaves no hole in it.
const longest_frame = 250

pub type Playback {
  pub readonly morning: Morning,
  pub readonly phase: Phase = :ready,
  pub readonly is_muted: Bool = false,
  position: Size = 0,   // How far into the morning the picture is.
  origin: Int? = none,  // When step 0 falls on the screen's clock. A start's first frame sets it.
  next_to_sound: Size = 0,
}

pub fn Playback.new(seed: Seed) -> Playback {
  var morning = Morning(seed)
  compose_through(edit morning, 1)
  Playback { morning }
}

pub fn Playback.instant(self) -> Instant {
  Instant(@morning, F64(@position) / F64(@morning.plan.step_ms))
}

fn compose_through(edit morning: Morning, step: Int) {
  while morning.steps.size <= step and not morning.is_complete() { morning.advance() }
}

// `frame` is when the frame was due, which may be well before `now`.
pub fn Playback.show_frame(edit self, frame: Int, now: Int, latency: Size) -> List<Cue> {
  if @phase != :playing { return [] }
  (length, step_ms) = (@morning.plan.length(), @morning.plan.step_ms)
  soonest = max(frame, now) + latency + notice

  // If the next step can't be heard in time, the whole morning is put back, and the picture waits.
  // That also makes it wait for a hidden tab, which gets no frames.
  var origin = @origin else (frame - @position)
  if @next_to_sound < length { origin = max(origin, soonest - @next_to_sound * step_ms) }
  @origin = origin

  var cues = List<Cue>()
  while @next_to_sound < length {
    due = origin + @next_to_sound * step_ms
    if due >= soonest + longest_frame { break }
    compose_through(edit @morning, @next_to_sound)
    cues.push(Cue { plan: @morning.plan, step: @morning.steps[@next_to_sound], delay: due - now })
    @next_to_sound += 1
  }

  // The morning is composed a step ahead, so that the tongue has time to reach its next tooth.
  @position = (frame - origin).clamp(@position, length * step_ms)
  compose_through(edit @morning, @position / step_ms + 1)
  if @position == length * step_ms { @phase = :finished }
  if @is_muted { [] } else { cues }
}

fn Playback.start(edit self, take morning: Morning, position: Size) -> Interruption {
  step_ms = morning.plan.step_ms
  compose_through(edit morning, position / step_ms + 1)
  self = Playback {
    morning,
    phase: :playing,
    is_muted: @is_muted,
    position,
    next_to_sound: position.ceil_div(step_ms),
  }

  :restarts
}

pub fn Playback.start_morning(edit self, seed: Seed) -> Interruption { @start(Morning(seed), 0) }

// Going back starts the morning afresh from its seed.
pub fn Playback.skip_to(edit self, step: Size) -> Interruption {
  require step < @morning.plan.length()

  position = step * @morning.plan.step_ms
  @start(if position < @position { Morning(@morning.plan.seed) } else { @morning }, position)
}

pub fn Playback.play_or_pause(edit self) -> Interruption {
  match @phase {
    :playing => {
      @phase = :paused
      :stops
    }
    :ready | :paused => @start(@morning, @position)
    :finished => @skip_to(0)
  }
}

pub fn Playback.toggle_sound(edit self) -> Interruption {
  @is_muted = not @is_muted
  if @phase == :playing and not @is_muted { @start(@morning, @position) } else { :stops }
}

// Meddling sets a waiting morning going, so that there's something to see.
pub fn Playback.tempt(edit self, tooth: Tooth) -> Interruption {
  if @phase == :finished { return :goes_on }
  @morning.tempt(tooth)
  if @phase == :playing { :goes_on } else { @start(@morning, @position) }
}

pub fn Playback.provoke(edit self, mishap: Mishap) -> Interruption {
  if not @morning.has_room_for_mishap() { return :goes_on }
  @morning.provoke(mishap)
  if @phase == :playing { :goes_on } else { @start(@morning, @position) }
}
