import ./rules/kept { finished }
import ./rules/melody
import ./rules/shorthand
import ./rules/story
import ./test_helpers/mornings { played }

data Heard { seed: Seed, step: Step, at: Int, is_from_before_a_stall: Bool = false }

// A playback with a clock, and a speaker that keeps what it's been sent since it was last hushed.
data Theater { show: Playback, latency: Size = 0, clock: Int = 0, heard: List<Heard> = [] }

type Chapter = Int where 0 <= it < 7

type Control =
  | play_or_pause
  | mute
  | dialog
  | skip(Chapter)
  | new_morning(Seed)
  | back(Seed)
  | tempt(Tooth)
  | provoke(Mishap)
  | take_back

const obsession = 4
const countdown = 5

fn Theater.press(edit self, control: Control) {
  (was_muted, was_covered) = (@show.is_muted, @show.is_covered)
  interruption = match control {
    :play_or_pause => @show.play_or_pause()
    :mute => @show.toggle_sound()
    :dialog => @show.set_covered(not @show.is_covered)
    :skip(chapter) => @show.skip_to(story.chapters(@show.kept.morning.plan)[chapter].start)
    :new_morning(seed) => @show.start_morning(seed)
    :back(seed) => @show.wait_at_start(KeptMorning(seed))
    :tempt(tooth) => @show.tempt(tooth)
    :provoke(mishap) => @show.provoke(mishap)
    :take_back => @show.take_back().sound
  }

  expect (@show.is_muted != was_muted) == (control == :mute)
  expect (@show.is_covered != was_covered) == (control == :dialog)
  if interruption != :goes_on { @heard.clear() }
}

// Shows frames that are `gap` apart. Each step that comes on show is the one that's being heard.
fn Theater.watch(edit self, frames: Int, gap: Int) {
  for _ in 0..frames {
    before = @show.instant()
    @clock += gap
    if gap > 250 {
      for edit it in @heard { it.is_from_before_a_stall = true }
    }

    for cue in @show.show_frame(@clock, @clock, @latency) {
      expect cue.delay >= @latency + 70
      @heard.push(Heard { seed: cue.plan.seed, step: cue.step, at: @clock + cue.delay })
    }

    now = @show.instant()
    if @show.is_muted or @show.is_covered or @show.phase is :ready | :paused {
      expect @heard.is_empty()
    } else if @show.phase == :playing and now.step.number != before.step.number {
      sound = @heard.last_where(it => it.step == now.step) else panic("this step is silent")
      lead = F64(@clock - sound.at) - now.fraction() * F64(now.plan.step_ms)
      expect sound.seed == now.plan.seed and lead > -0.01

      // What was sent before the frames stalled has played on, while the picture waited.
      expect lead < 0.01 or sound.is_from_before_a_stall
    }
  }

  for i, it in @heard {
    expect it.step == @show.kept.morning.steps[@heard[0].step.number + i]
  }
}

test "whatever is pressed, the picture and the sound are on the same step of the same morning" (
  seed: Seed,
  latency: u8,
  presses: List<(Control, u8, u8)>,
) {
  var theater = Theater { show: Playback(KeptMorning(seed)), latency: 2 * Int(latency) }
  for (control, frames, gap) in presses {
    theater.press(control)
    theater.watch(frames, 16 + 2 * Int(gap))
  }
}

test "a whole morning is heard without a break, and takes its proper time, at any frame rate" {
  gap = each(16, 100, 250)
  var theater = Theater { show: Playback(KeptMorning(7)), latency: each(0, 300) }
  theater.press(:play_or_pause)
  while theater.show.phase == :playing { theater.watch(1, gap) }
  heard = theater.heard
  expect heard.map(it => it.step) == played(7).steps
  expect heard.all(it => it.at == heard[0].at + 192 * it.step.number)
  expect 0 <= theater.clock - (heard[0].at + 192 * 462) < gap
}

test "after a pause anywhere between the pop and the shutter, the rest of the fall is heard" {
  step = each(318..330)
  var theater = Theater { show: Playback(KeptMorning(7)), latency: each(0, 300) }
  theater.press(:skip(countdown))
  while theater.show.instant().time < F64(step) + 0.5 { theater.watch(1, 16) }
  theater.press(:play_or_pause)
  paused_at = theater.show.instant()
  theater.watch(100, 100)
  expect theater.show.instant() == paused_at
  theater.press(:play_or_pause)
  theater.watch(200, 16)
  expect theater.heard[0].step.number == step + 1 and theater.show.instant().step.number > 330
}

test "skipping forward keeps the viewer's meddling, and going back replays it" {
  var theater = Theater { show: Playback(KeptMorning(7)) }
  theater.press(:provoke(:apple))
  theater.press(:skip(countdown))
  expect theater.show.kept.morning.steps[15].mishap?.mishap == :apple
  first_time = theater.show.kept.morning.steps[252]
  theater.press(:skip(obsession))
  theater.watch(10, 100)
  expect theater.heard[0].step == first_time and first_time != played(7).steps[252]
}

test "whatever was pressed, playing it again sounds the same steps, on any device" (
  seed: Seed,
  latencies: (u8, u8),
  presses: List<(Control, u8)>,
) {
  var theater = Theater { show: Playback(KeptMorning(seed)), latency: 2 * Int(latencies.0) }
  for (control, frames) in presses {
    theater.press(control)
    theater.watch(frames / 8, 100)
  }

  first_time = finished(theater.show.kept).steps
  if theater.show.is_muted { theater.press(:mute) }
  if theater.show.is_covered { theater.press(:dialog) }
  theater.latency = 2 * Int(latencies.1)
  theater.press(:skip(0))
  theater.watch(500, 200)
  expect theater.heard.map(it => it.step) == first_time
}

test "a morning that's meddled with at every step comes back from its address, step for step" {
  var theater = Theater { show: Playback(KeptMorning(7)) }, seen = List<Step>()
  while theater.show.phase != :finished {
    step = theater.show.instant().step
    if seen.last() != step {
      seen.push(step)
      if step.number % 50 is 20 | 30 { theater.press(:mute) }
      if step.number % 50 == 40 { theater.press(:play_or_pause) }
      theater.press(:tempt(5 * step.number % 12))
      theater.press(:provoke(Mishap.all[step.number % 4]))
    }

    theater.watch(1, 16)
  }

  text = shorthand.write(theater.show.kept.meddling)
  expect 800 < text.size < 1000
  opened = shorthand.read(7, text) else panic("it can't be read")
  var afresh = Theater { show: Playback(opened), latency: 300 }
  afresh.press(:play_or_pause)
  afresh.watch(900, 100)
  expect afresh.heard.map(it => it.step) == seen
  for it in afresh.heard {
    has_popped = it.at - afresh.heard[0].at >= 61056
    expect (it.step.sway is none) == has_popped
    if melody.note(Plan(7), it.step) is some(note) and note.tooth == 5 {
      expect (note.timbre == :whistle) == has_popped
    }
  }
}

test "a sprinkle in a replay spares the kept meddling that's on its way to the speaker" {
  (frames, is_spared) = each((8, false), (12, true))
  var theater = Theater { show: Playback(KeptMorning(7)), latency: 300 }
  theater.press(:skip(obsession))
  theater.watch(10, 100)
  plane_step = theater.show.kept.morning.steps.size
  theater.press(:provoke(:paper_plane))
  theater.press(:skip(obsession))
  theater.watch(frames, 100)
  expect theater.show.instant().step.number < plane_step
  expect theater.heard.any(it => it.step.number == plane_step) == is_spared
  theater.press(:tempt(0))
  expect (theater.show.kept.meddling[plane_step].mishap == :paper_plane) == is_spared
}

test "a sprinkle shows without a flicker until it's eaten, however far ahead the sound is" {
  var theater = Theater { show: Playback(KeptMorning(7)), latency: each(0, 400) }
  theater.press(:skip(obsession))
  theater.watch(400, 16)
  theater.press(:tempt(11))
  while theater.show.instant().step.touch != 11 {
    expect theater.show.instant().sprinkle == 11
    theater.watch(1, 16)
  }

  expect theater.show.instant().sprinkle is none
}

// The tongue prods "mi" at step 306, for the count of two.
test "a sprinkle that the very next step will eat still shows until that step" {
  var theater = Theater { show: Playback(KeptMorning(7)) }
  theater.press(:skip(countdown))
  while theater.show.kept.morning.steps.size < 306 { theater.watch(1, 16) }
  theater.press(:tempt(5))
  while theater.show.instant().step.number < 305 { theater.watch(1, 16) }
  expect theater.show.instant().sprinkle == 5
}

test "sprinkles stay where they were last put until the tongue is seen on that tooth" (
  seed: Seed,
  chapter: Chapter,
  latency: u8,
  clicks: List<(Tooth, u8)>,
) {
  var theater = Theater { show: Playback(KeptMorning(seed)), latency: 2 * Int(latency) }
  theater.press(:skip(chapter))
  for (tooth, frames) in clicks {
    if theater.show.phase == :finished { return }
    theater.press(:tempt(tooth))
    var shown = theater.show.instant().sprinkle
    expect shown == tooth
    for _ in 0..frames {
      theater.watch(1, 50)
      now = theater.show.instant()
      expect now.sprinkle == shown or (now.sprinkle is none and now.step.touch == tooth)
      shown = now.sprinkle
    }
  }
}

fn morning_seven_with(meddling: Str) -> KeptMorning {
  shorthand.read(7, meddling) else panic("it can't be read")
}

test "taking back a mark that's still to come leaves the sound unbroken" {
  var theater = Theater { show: Playback(morning_seven_with("2w98aC160lz")), latency: each(0, 300) }
  theater.press(:play_or_pause)
  theater.watch(100, 100)
  theater.press(:take_back)
  theater.watch(900, 100)
  heard = theater.heard
  expect heard.map(it => it.step) == finished(morning_seven_with("2w98aC160l")).steps
  expect heard.all(it => it.at == heard[0].at + 192 * it.step.number)
  expect story.epitaph(theater.show.kept.morning).contains("95 prods of the tongue and 4 mishaps")
}

test "a mark that's on its way to the speaker is never heard, and no step is lost or repeated" {
  var theater = Theater { show: Playback(morning_seven_with("2w257z")), latency: each(0, 300) }
  theater.press(:skip(obsession))
  while not theater.heard.any(it => it.step.number == 259) { theater.watch(1, 16) }
  before = theater.show.instant()
  theater.press(:take_back)
  expect before.step.number < 259 and theater.show.instant().time == before.time
  theater.watch(500, 100)
  expect theater.heard.map(it => it.step)
    == finished(morning_seven_with("2w")).steps[before.step.number + 1..]
}

test "the morning goes back to a mark that has been shown, and only plays if it was playing" {
  (frames, is_paused, phase) = each(
    (40, false, Phase.playing),  // The plane is in the air.
    (40, true, Phase.paused),
    (200, false, Phase.playing),  // The photograph has been taken.
    (500, false, Phase.paused),   // The morning is over.
  )

  var theater = Theater { show: Playback(morning_seven_with("2w257z")) }
  theater.press(:skip(obsession))
  theater.watch(frames, 100)
  if is_paused { theater.press(:play_or_pause) }
  theater.press(:take_back)
  expect theater.show.phase == phase and theater.show.instant().time == 259.0
  if phase == :paused {
    theater.watch(10, 100)
    theater.press(:play_or_pause)
  }

  theater.watch(500, 100)
  expect theater.heard.map(it => it.step) == finished(morning_seven_with("2w")).steps[259..]
}

test "a morning that's over stays so when the sprinkles after its last step are taken back" {
  var theater = Theater { show: Playback(morning_seven_with("462a")) }
  theater.press(:skip(countdown))
  theater.watch(400, 100)
  expect theater.show.instant().sprinkle == 0
  theater.press(:take_back)
  expect theater.show.phase == :finished and theater.show.instant().sprinkle is none
}

test "sprinkles that are taken back at once leave their tooth, and the earlier ones return" {
  var theater = Theater { show: Playback(KeptMorning(7)) }
  theater.press(:tempt(11))
  theater.watch(5, 100)
  theater.press(:tempt(0))
  theater.watch(each(0, 2, 8), 100)
  theater.press(:take_back)
  expect theater.show.instant().sprinkle == 11
  expect shorthand.write(theater.show.kept.meddling) == "2l"
}

test "what comes back is heard at its old moments, however long the stray press was watched" {
  var theater = Theater { show: Playback(morning_seven_with("2w98aC160lz")), latency: each(0, 300) }
  theater.press(each(Control.tempt(3), Control.provoke(:sneeze)))
  theater.watch(each(0, 2, 30, 1000), 100)
  if each(false, true) { theater.press(:skip(0)) }
  theater.press(:take_back)
  if theater.show.phase == :paused { theater.press(:play_or_pause) }
  theater.watch(1000, 100)
  expect theater.heard.size >= 460
  expect theater.heard.map(it => it.step)
    == finished(morning_seven_with("2w98aC160lz")).steps[462 - theater.heard.size..]
}
