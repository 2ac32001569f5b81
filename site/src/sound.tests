import test_tabs { wait }
import ./music/speaker { Speaker }
import ./visits { FakeSpeaker, open_morning_seven }

fn steps_sounded() -> List<Int> { Speaker.play.calls.map(call => call.args.step.number) }

test "each step is sounded once, in order, and in good time"
    with test_tabs, Speaker = FakeSpeaker { lag: 300 } {
  tab = open_morning_seven()
  wait(1s)
  expect steps_sounded().is_empty()
  tab.click("Start the march")
  wait(2s)
  sounded = steps_sounded()
  expect sounded.size >= 10 and sounded == List.filled_by(sounded.size, i => i)
  expect Speaker.play.calls.all(call => 370 <= call.args.delay_ms < 620)
}

test "pausing or muting stops the sound at once" with test_tabs, Speaker = FakeSpeaker {} {
  (stop, go_on) = each(("Pause", "Carry on"), ("Mute", "Mute"))
  tab = open_morning_seven()
  tab.click("Start the march")
  wait(1s)
  (hushes, sounded) = (Speaker.hush.calls.size, steps_sounded().size)
  tab.click(stop)
  wait(1s)
  expect Speaker.hush.calls.size == hushes + 1 and steps_sounded().size == sounded
  tab.click(go_on)
  wait(1s)
  expect sounded < steps_sounded().size <= sounded + 7
}

test "the steps that are skipped aren't heard" with test_tabs, Speaker = FakeSpeaker {} {
  tab = open_morning_seven()
  tab.click("Skip to Countdown")
  wait(1s)
  expect steps_sounded().first() == 300
}

// This has the real speaker.
test "pressing things at random breaks nothing" with test_tabs {
  set_time_limit(3m)
  open_morning_seven().run_random_steps(40)
}
