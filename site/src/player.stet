// The morning that's on show, and how far it has got.
import router
import ./rules/instant { Instant }
import ./rules/morning { Morning }
import ./rules/plan { Seed }

pub type Phase = ready | playing | paused | finished

// A hidden tab gets no frames. Counting a long gap as a short one makes the morning wait for
// whoever was watching.
const longest_frame_ms = 250.0

pub var morning = Morning(seed_in_address() else random_seed())
pub var phase = Phase.ready
var time = 0.0  // In steps.
pub live now = Instant(@morning, @time)

fn seed_in_address() -> Seed? { Seed.of(try (try router.query("morning")).to_int()) }
fn random_seed() -> Seed { 1 + Random.below(9999) }

task keep_time {
  run while @phase == :playing

  var last_frame = await Window.next_frame()
  while @time < F64(@morning.plan.length()) {
    frame = await Window.next_frame()
    elapsed = min(frame - last_frame, longest_frame_ms) / F64(@morning.plan.step_ms)
    last_frame = frame
    move_to(min(@time + elapsed, F64(@morning.plan.length())))
  }

  @phase = :finished
}

// The morning is composed a step ahead, so that the tongue has time to reach its next tooth.
fn move_to(later: F64) {
  while F64(@morning.steps.size) <= later + 1.0 and not @morning.is_complete() {
    @morning.advance()
  }

  @time = later
}

fn rewind(seed: Seed) {
  @time = 0.0
  @morning = Morning(seed)
}

fn play() {
  @phase = :playing
  router.replace("?morning={@morning.plan.seed}")
}

pub fn play_or_pause() {
  match @phase {
    :playing => @phase = :paused
    :ready | :paused => play()
    :finished => skip_to(0)
  }
}

// Going back starts the morning afresh from its seed.
pub fn skip_to(step: Int) {
  if F64(step) < @time { rewind(@morning.plan.seed) }
  move_to(F64(step))
  play()
}

pub fn start_another_morning() {
  var seed = random_seed()
  while seed == @morning.plan.seed { seed = random_seed() }
  rewind(seed)
  play()
}
