import test_tabs { css, wait }
import ./music/speaker { Speaker }
import ./visits { FakeSpeaker, open_morning_seven }

fn steps_sounded() -> List<Int> { Speaker.play.calls.map(call => call.args.step.number) }

test "each step is sounded once, in order, and in good time"
    with test_tabs, Speaker = FakeSpeaker { lag: 300 } {
  tab = open_morning_seven()
  wait(1s)
  expect steps_sounded().is_empty()
  tab.click("Start the march")
  wait(2s)
  sounded = steps_sounded()
  expect sounded.size >= 10 and sounded == List.filled_by(sounded.size, i => i)
  expect Speaker.play.calls.all(call => 370 <= call.args.delay_ms < 620)
}

test "pausing or muting stops the sound at once" with test_tabs, Speaker = FakeSpeaker {} {
  (stop, go_on) = each(("Pause", "Carry on"), ("Mute", "Mute"))
  tab = open_morning_seven()
  tab.click("Start the march")
  wait(1s)
  (hushes, sounded) = (Speaker.hush.calls.size, steps_sounded().size)
  tab.click(stop)
  wait(1s)
  expect Speaker.hush.calls.size == hushes + 1 and steps_sounded().size == sounded
  tab.click(go_on)
  wait(1s)
  expect sounded < steps_sounded().size <= sounded + 7
}

test "the steps that are skipped aren't heard" with test_tabs, Speaker = FakeSpeaker {} {
  tab = open_morning_seven()
  tab.click("Skip to Countdown")
  wait(1s)
  expect steps_sounded().first() == 300
}

test "no note is played behind a dialog, even if a key asks for it, and the march then goes on"
    with test_tabs, Speaker = FakeSpeaker {} {
  set_time_limit(2m)
  tab = open_morning_seven()
  tab.click("Skip to Triumph")
  wait(3s)
  hushes = Speaker.hush.calls.size
  tab.click(each("How it works", "Look at the photograph"))
  wait(200ms)
  expect Speaker.hush.calls.size == hushes + 1
  (sounded, written) = (steps_sounded().size, tab.count(css(".note")))
  tab.press("p")
  tab.press("p")
  wait(1s)
  expect steps_sounded().size == sounded and tab.count(css(".note")) == written
  tab.click("Close")
  wait(1.4s)
  expect steps_sounded().size > sounded and tab.count(css(".note")) > written
}

test "hiding the tab stops the sound at once" with test_tabs, Speaker = FakeSpeaker {} {
  tab = open_morning_seven()
  tab.click("Skip to Obsession")
  wait(1s)
  hushes = Speaker.hush.calls.size
  tab.hide()
  expect Speaker.hush.calls.size == hushes + 1
}

test "going back, or on to a new morning, drops the old sound and sends the new"
    with test_tabs, Speaker = FakeSpeaker {} {
  (button, first_step) = each(("Skip to Apple", 138), ("New morning", 0))
  tab = open_morning_seven()
  tab.click("Skip to Countdown")
  wait(1s)
  (hushes, sounded) = (Speaker.hush.calls.size, steps_sounded().size)
  tab.click(button)
  wait(1s)
  expect Speaker.hush.calls.size == hushes + 1 and steps_sounded().size >= sounded + 5
  for i, call in Speaker.play.calls[sounded..] {
    expect call.args.step.number == first_step + i
    expect tab.has_text(css("h1 + p"), "March no. {call.args.plan.seed},")
  }
}

// This has the real speaker.
test "pressing things at random breaks nothing" with test_tabs {
  set_time_limit(3m)
  open_morning_seven().run_random_steps(40)
}
