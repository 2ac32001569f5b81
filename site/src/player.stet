// The morning that's on show. Its rules are in playback.stet.
import browser
import ./address
import ./music/speaker { Speaker }
import ./playback { Interruption, Playback }
import ./rules/kept { KeptMorning, TakenBack }
import ./rules/mishaps { Mishap }
import ./rules/plan { Seed }
import ./rules/teeth { Tooth }

var show = Playback(address.asked_morning())
var is_model_blank = false
pub live kept_morning = @show.kept
pub live morning = @show.kept.morning
pub live phase = @show.phase
pub live is_moving = @phase == :playing and not @show.is_covered
pub live is_muted = @show.is_muted
pub live now = @show.instant()
pub live meddling = @show.kept.meddling
pub live is_left_alone = @show.kept.is_left_alone()
pub live seed = @show.kept.morning.plan.seed

// This runs from the start, even while nothing plays, so that it comes before each frame's
// painting.
task keep_time {
  loop {
    frame = await Window.next_frame()
    notice_cover()
    if @phase == :playing and not Speaker.is_waking() { play_frame(frame) }
  }
}

// A hidden tab gets no frames, so `keep_time` would be too late to stop the sound.
task watch_the_tab {
  loop {
    await Window.wait_for(["visibilitychange"])
    notice_cover()
  }
}

fn notice_cover() {
  is_covered = @is_model_blank
    or not Window.is_visible()
    or document.query_selector("dialog[open]") is not none
  if is_covered != @show.is_covered { tell_speaker(@show.set_covered(is_covered)) }
}

pub fn set_model_blank(is_blank: Bool) { @is_model_blank = is_blank }

pub fn play_frame(frame: F64) {
  (clock, latency) = (window.performance.now(), Speaker.latency_ms())
  cues = @show.show_frame(frame.to_int_clamped(), clock.to_int_clamped(), latency)
  for cue in cues { Speaker.play(cue.plan, cue.step, cue.delay, cue.joins_on) }
}

fn tell_speaker(interruption: Interruption) {
  if interruption != :goes_on { Speaker.hush() }
  if interruption == :restarts { Speaker.wake() }
}

pub fn start_morning(seed: Seed) { tell_speaker(@show.start_morning(seed)) }
pub fn wait_at_start(take kept: KeptMorning) { tell_speaker(@show.wait_at_start(kept)) }
pub fn play_or_pause() { tell_speaker(@show.play_or_pause()) }
pub fn toggle_sound() { tell_speaker(@show.toggle_sound()) }
pub fn skip_to(step: Size) { tell_speaker(@show.skip_to(step)) }
pub fn tempt(tooth: Tooth) { tell_speaker(@show.tempt(tooth)) }
pub fn provoke(mishap: Mishap) { tell_speaker(@show.provoke(mishap)) }

pub fn take_back() -> TakenBack? {
  undoing = @show.take_back()
  tell_speaker(undoing.sound)
  undoing.taken
}
