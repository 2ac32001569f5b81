// The morning that's on show. Its rules are in playback.stet.
import browser
import router
import ./music/speaker { Speaker }
import ./playback { Interruption, Playback }
import ./rules/kept { KeptMorning, TakenBack }
import ./rules/mishaps { Mishap }
import ./rules/plan { Seed }
import ./rules/shorthand
import ./rules/teeth { Tooth }

var show = Playback(morning_in_address())
var is_link_set_aside = has_lost_meddling(@show.kept)
var is_model_blank = false
pub live kept_morning = @show.kept
pub live morning = @show.kept.morning
pub live phase = @show.phase
pub live is_moving = @phase == :playing and not @show.is_covered
pub live is_muted = @show.is_muted
pub live now = @show.instant()
pub live must_explain_link = @is_link_set_aside and @phase == :ready
pub live meddling = @show.kept.meddling
pub live is_left_alone = @show.kept.is_left_alone()
live seed = @show.kept.morning.plan.seed

fn seed_in_address() -> Seed? { Seed.of(try (try router.query("morning")).to_int()) }
fn random_seed() -> Seed { 1 + Random.below(9999) }

fn morning_in_address() -> KeptMorning {
  asked = seed_in_address() else return KeptMorning(random_seed())
  shorthand.read(asked, router.query("meddling") else "") else KeptMorning(asked)
}

fn has_lost_meddling(opened: KeptMorning) -> Bool {
  router.query("meddling") is not none and opened.is_left_alone()
}

fn address() -> Href {
  if @is_left_alone { return "?morning={@seed}" }
  "?morning={@seed}&meddling={shorthand.write(@meddling)}"
}

// This runs from the start, even while nothing plays, so that it comes before each frame's
// painting.
task keep_time {
  loop {
    frame = await Window.next_frame()
    notice_cover()
    if @phase == :playing and not Speaker.is_waking() { play_frame(frame) }
  }
}

// A hidden tab gets no frames, so `keep_time` would be too late to stop the sound.
task watch_the_tab {
  loop {
    await Window.wait_for(["visibilitychange"])
    notice_cover()
  }
}

fn notice_cover() {
  is_covered = @is_model_blank
    or not Window.is_visible()
    or document.query_selector("dialog[open]") is not none
  if is_covered != @show.is_covered { tell_speaker(@show.set_covered(is_covered)) }
}

pub fn set_model_blank(is_blank: Bool) { @is_model_blank = is_blank }

pub fn play_frame(frame: F64) {
  (clock, latency) = (window.performance.now(), Speaker.latency_ms())
  cues = @show.show_frame(frame.to_int_clamped(), clock.to_int_clamped(), latency)
  for cue in cues { Speaker.play(cue.plan, cue.step, cue.delay, cue.joins_on) }
}

// The whole address, brought up to date even if the morning hasn't been started.
pub fn link() -> Text {
  router.replace(address())
  window.origin + router.url
}

task keep_address {
  run while @phase != :ready or @is_link_set_aside
  restart on @seed, @meddling

  router.replace(address())
}

// Back from another site may thaw the page as it was, and that sends no popstate.
task follow_history {
  window.on_popstate(_ => open_address())
  window.on_pageshow(event => if event.persisted { open_address() })
  await sleep(forever)
}

fn open_address() {
  tell_speaker(@show.wait_at_start(morning_in_address()))
  @is_link_set_aside = has_lost_meddling(@show.kept)
}

fn tell_speaker(interruption: Interruption) {
  if interruption != :goes_on { Speaker.hush() }
  if interruption == :restarts { Speaker.wake() }
}

pub fn play_or_pause() { tell_speaker(@show.play_or_pause()) }
pub fn toggle_sound() { tell_speaker(@show.toggle_sound()) }
pub fn skip_to(step: Size) { tell_speaker(@show.skip_to(step)) }
pub fn tempt(tooth: Tooth) { tell_speaker(@show.tempt(tooth)) }
pub fn provoke(mishap: Mishap) { tell_speaker(@show.provoke(mishap)) }

pub fn start_another_morning() {
  var other = random_seed()
  while other == @seed { other = random_seed() }
  move_on_to(other)
}

// `keep_address` doesn't run for a morning that hasn't been started.
pub fn take_back() -> TakenBack? {
  undoing = @show.take_back()
  tell_speaker(undoing.sound)
  if undoing.taken is not none { router.replace(address()) }
  undoing.taken
}

pub fn leave_alone() {
  if not @is_left_alone { move_on_to(@seed) }
}

// A morning that hasn't been started may not be in the address yet, and Back has to find it there.
fn move_on_to(next: Seed) {
  router.replace(address())
  tell_speaker(@show.start_morning(next))
  router.step(address())
}
