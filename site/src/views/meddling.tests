import test_tabs { css, wait }
import ../music/speaker { Speaker }
import ../test_helpers/visits { FakeSpeaker, caption, open_morning_seven }

with test_tabs
with Speaker = FakeSpeaker {}

test "sprinkles start the march, and stay on their tooth until the tongue has been there" {
  tab = open_morning_seven()
  tab.click("Sprinkle low la")
  tab.click("Sprinkle high re")
  wait(1s)
  expect tab.is_visible("Pause") and tab.texts(css(".teeth [aria-pressed=true]")) == ["re"]
  wait(3s)
  expect tab.count(css(".teeth [aria-pressed=true]")) == 0
}

test "a mishap comes when it's asked for, and another has to wait until it's over" {
  tab = open_morning_seven()
  tab.click("Sneeze")
  wait(1s)
  expect caption(tab) == "Chalk dust. Ah… ah…" and tab.is_disabled("Apple")
  tab.press("a")
  wait(4s)
  expect caption(tab).contains("“mi”") and tab.is_enabled("Apple")
  tab.press("a")
  wait(1.2s)
  expect caption(tab) == "Somebody has packed an apple."
}

test "nothing can interrupt the photographer" {
  tab = open_morning_seven()
  tab.click("Skip to Countdown")
  tab.press("s")
  wait(1s)
  expect tab.is_disabled("Sneeze") and caption(tab) == "“Big smile now! Three…”"
}

test "the row of buttons loses its tooth too" {
  tab = open_morning_seven()
  expect tab.texts(css(".teeth .loose")) == ["mi"] and tab.count(css(".teeth .gone")) == 0
  tab.click("Skip to Triumph")
  expect tab.texts(css(".teeth .gone")) == ["mi"]
}
