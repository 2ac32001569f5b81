// The morning that's on show, and how far it has got.
import router
import ./music/speaker { Speaker }
import ./rules/instant { Instant }
import ./rules/mishaps { Mishap }
import ./rules/morning { Morning }
import ./rules/plan { Seed }
import ./rules/teeth { Tooth }

pub type Phase = ready | playing | paused | finished

// A hidden tab gets no frames. Counting a long gap as a short one makes the morning wait for
// whoever was watching.
const longest_frame_ms = 250.0

pub var morning = Morning(seed_in_address() else random_seed())
pub var phase = Phase.ready
var time = 0.0  // In steps.
pub var is_muted = false
pub live now = Instant(@morning, @time)
var next_to_sound = 0

// After a start or a skip, the picture waits this many seconds, so that the first note isn't late.
var wait_for_sound = 0.0

fn seed_in_address() -> Seed? { Seed.of(try (try router.query("morning")).to_int()) }
fn random_seed() -> Seed { 1 + Random.below(9999) }

task keep_time {
  run while @phase == :playing

  var last_frame = await Window.next_frame()
  while @time < F64(@morning.plan.length()) {
    frame = await Window.next_frame()
    let_pass(min(frame - last_frame, longest_frame_ms) / 1000.0)
    last_frame = frame
    sound_ahead()
  }

  @phase = :finished
}

fn let_pass(seconds: F64) {
  waited = min(seconds, @wait_for_sound)
  @wait_for_sound -= waited
  later = @time + (seconds - waited) / @morning.plan.step_seconds()
  move_to(min(later, F64(@morning.plan.length())))
}

// The morning is composed a step ahead, so that the tongue has time to reach its next tooth.
fn move_to(later: F64) {
  compose_through(later.to_int_clamped() + 1)
  @time = later
}

fn compose_through(step: Int) {
  while @morning.steps.size <= step and not @morning.is_complete() { @morning.advance() }
}

// Each step goes to the speaker a step early, or earlier still for wireless headphones.
fn sound_ahead() {
  plan = @morning.plan
  while @next_to_sound < plan.length() {
    delay = @wait_for_sound + (F64(@next_to_sound) - @time) * plan.step_seconds()
    if delay > plan.step_seconds() + Speaker.latency() { return }
    compose_through(@next_to_sound)
    if not @is_muted { Speaker.play(plan, @morning.steps[@next_to_sound], delay) }
    @next_to_sound += 1
  }
}

fn restart_sound() {
  Speaker.hush()
  Speaker.wake()
  @next_to_sound = @time.ceil().to_int_clamped()
}

pub fn toggle_sound() {
  @is_muted = not @is_muted
  restart_sound()
}

fn rewind(seed: Seed) {
  @time = 0.0
  @morning = Morning(seed)
}

fn play() {
  @phase = :playing
  restart_sound()
  @wait_for_sound = 0.07 + Speaker.latency()
  router.replace("?morning={@morning.plan.seed}")
}

pub fn play_or_pause() {
  match @phase {
    :playing => {
      @phase = :paused
      Speaker.hush()
    }
    :ready | :paused => play()
    :finished => skip_to(0)
  }
}

// Going back starts the morning afresh from its seed.
pub fn skip_to(step: Int) {
  if F64(step) < @time { rewind(@morning.plan.seed) }
  move_to(F64(step))
  play()
}

pub fn start_another_morning() {
  var seed = random_seed()
  while seed == @morning.plan.seed { seed = random_seed() }
  rewind(seed)
  play()
}

// Meddling sets a waiting morning going, so that there's something to see.
pub fn tempt(tooth: Tooth) {
  if @phase == :finished { return }
  @morning.tempt(tooth)
  if @phase != :playing { play() }
}

pub fn provoke(mishap: Mishap) {
  if not @morning.has_room_for_mishap() { return }
  @morning.provoke(mishap)
  if @phase != :playing { play() }
}
