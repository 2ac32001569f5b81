import test_tabs { css, wait }
import ../music/speaker { Speaker }
import ../test_helpers/visits { FakeSpeaker, caption, epitaph, open_morning_seven, phone }

with test_tabs
with Speaker = FakeSpeaker {}

test "sprinkles start the march, and stay on their tooth until the tongue has been there" {
  tab = open_morning_seven()
  tab.click("Sprinkle low la")
  tab.click("Sprinkle high re")
  wait(1s)
  expect tab.is_visible("Pause") and tab.texts(css(".teeth [aria-pressed=true]")) == ["re"]
  wait(3s)
  expect tab.count(css(".teeth [aria-pressed=true]")) == 0
}

test "a mishap comes when it's asked for, and another has to wait until it's over" {
  tab = open_morning_seven()
  tab.click("Sneeze")
  wait(1s)
  expect caption(tab) == "Chalk dust. Ah… ah…" and tab.is_disabled("Apple")
  tab.press("a")
  wait(4s)
  expect caption(tab).contains("“mi”") and tab.is_enabled("Apple")
  tab.press("a")
  wait(1.2s)
  expect caption(tab) == "Somebody has packed an apple."
}

test "a mishap's key brings it on, with its own captions and prods, and U takes it back by name" {
  set_time_limit(3m)
  (key, meddling, winding_up, struck, prods, name) = each(
    ("h", "2y", "That milk went down rather fast.", "Hic! Pardon.", 94, "hiccup"),
    (
      "t",
      "2z",
      "Somebody in the queue is getting bored.",
      "Tock. A direct hit.",
      96,
      "paper plane",
    ),
    ("s", "2x", "Chalk dust. Ah… ah…", "Choo! Bless you.", 99, "sneeze"),
  )

  tab = open_morning_seven(window: phone)
  tab.press(key)
  expect tab.address() == "/?morning=7&meddling={meddling}"
  wait(1s)
  expect caption(tab) == winding_up
  wait(2.6s)
  expect caption(tab) == struck
  expect epitaph(tab) == "It took {prods} prods of the tongue and 4 mishaps to shift “mi”."
  tab.press("u")
  expect tab.is_visible("Took back the {name}.")
}

test "nothing can interrupt the photographer" {
  tab = open_morning_seven()
  tab.click("Skip to Countdown")
  tab.press("s")
  wait(1s)
  expect tab.is_disabled("Sneeze") and caption(tab) == "“Big smile now! Three…”"
}

test "the row of buttons loses its tooth too" {
  tab = open_morning_seven()
  expect tab.texts(css(".teeth .loose")) == ["mi"] and tab.count(css(".teeth .gone")) == 0
  tab.click("Skip to Triumph")
  expect tab.texts(css(".teeth .gone")) == ["mi"]
}
