import test_tabs { BrowserTab, css, wait }
import ./music/speaker { Speaker }
import ./test_helpers/mornings { played }
import ./test_helpers/visits { FakeSpeaker, open_morning_seven, phone, steps_sounded }

test "each step is sounded once, in order, and in good time"
    with test_tabs, Speaker = FakeSpeaker { lag: 300 } {
  tab = open_morning_seven()
  wait(1s)
  expect steps_sounded().is_empty()
  tab.click("Start the march")
  wait(2s)
  sounded = steps_sounded()
  expect sounded.size >= 10 and sounded == List.filled_by(sounded.size, i => i)
  expect Speaker.play.calls.all(call => 370 <= call.args.delay_ms < 620)
  expect Speaker.play.calls.all(call => call.args.joins_on == (call.args.step.number > 0))
}

test "pausing or muting stops the sound at once" with test_tabs, Speaker = FakeSpeaker {} {
  (stop, go_on) = each(("Pause", "Carry on"), ("Mute", "Mute"))
  tab = open_morning_seven()
  tab.click("Start the march")
  wait(1s)
  (hushes, sounded) = (Speaker.hush.calls.size, steps_sounded().size)
  tab.click(stop)
  wait(1s)
  expect Speaker.hush.calls.size == hushes + 1 and steps_sounded().size == sounded
  tab.click(go_on)
  wait(1s)
  expect sounded < steps_sounded().size <= sounded + 7
}

test "the steps that are skipped aren't heard" with test_tabs, Speaker = FakeSpeaker {} {
  tab = open_morning_seven()
  tab.click("Skip to Countdown")
  wait(1s)
  expect steps_sounded().first() == 300
}

test "no note is played behind a dialog, even if a key asks for it, and the march then goes on"
    with test_tabs, Speaker = FakeSpeaker {} {
  set_time_limit(2m)
  tab = open_morning_seven()
  tab.click("Skip to Triumph")
  wait(3s)
  hushes = Speaker.hush.calls.size
  tab.click(each("How it works", "Look at the photograph"))
  wait(200ms)
  expect Speaker.hush.calls.size == hushes + 1
  (sounded, written) = (steps_sounded().size, tab.count(css(".note")))
  tab.press("p")
  tab.press("p")
  wait(1s)
  expect steps_sounded().size == sounded and tab.count(css(".note")) == written
  tab.click("Close")
  wait(1.4s)
  expect steps_sounded().size > sounded and tab.count(css(".note")) > written
}

test "hiding the tab stops the sound at once" with test_tabs, Speaker = FakeSpeaker {} {
  tab = open_morning_seven()
  tab.click("Skip to Obsession")
  wait(1s)
  hushes = Speaker.hush.calls.size
  tab.hide()
  expect Speaker.hush.calls.size == hushes + 1
}

type Distraction = pause | dialog | other_tab

fn look_away(tab: BrowserTab, distraction: Distraction) {
  match distraction {
    :pause => tab.click("Pause")
    :dialog => tab.click("How it works")
    :other_tab => tab.hide()
  }
}

fn look_back(tab: BrowserTab, distraction: Distraction) {
  match distraction {
    :pause => tab.click("Carry on")
    :dialog => tab.click("Close")
    :other_tab => tab.show()
  }
}

test "whatever stops the picture, the sound waits, and goes on from the first touch not yet seen"
    with test_tabs, Speaker = FakeSpeaker {} {
  set_time_limit(2m)
  distractions = Distraction.all.filter(_ => each(true, false))
  if distractions.is_empty() { return }
  tab = open_morning_seven(window: phone)
  tab.set_reduced_motion(true)
  tab.click("Skip to Obsession")
  wait(600ms)
  for distraction in distractions { look_away(tab, distraction) }
  (sounded, seen) = (steps_sounded().size, tab.count(css(".note")))
  for distraction in reverse distractions {
    wait(600ms)
    expect steps_sounded().size == sounded and tab.count(css(".note")) == seen
    look_back(tab, distraction)
  }

  wait(600ms)
  expect played(7).steps[..steps_sounded()[sounded]].count(step => step.touch is not none) == seen
}

test "going back, or on to a new morning, drops the old sound and sends the new"
    with test_tabs, Speaker = FakeSpeaker {} {
  (button, first_step) = each(("Skip to Apple", 138), ("New morning", 0))
  tab = open_morning_seven()
  tab.click("Skip to Countdown")
  wait(1s)
  (hushes, sounded) = (Speaker.hush.calls.size, steps_sounded().size)
  tab.click(button)
  wait(1s)
  expect Speaker.hush.calls.size == hushes + 1 and steps_sounded().size >= sounded + 5
  for i, call in Speaker.play.calls[sounded..] {
    expect call.args.step.number == first_step + i
    expect tab.has_text(css("h1 + p"), "March no. {call.args.plan.seed},")
  }
}

// This has the real speaker.
test "pressing things at random breaks nothing" with test_tabs {
  set_time_limit(3m)
  open_morning_seven().run_random_steps(40)
}
