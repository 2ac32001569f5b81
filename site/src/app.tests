import test_tabs { css, open_tab, wait }
import ./test_helpers/visits { FakeSpeaker, caption, lining_up, open_morning_seven }

with test_tabs
with Speaker = FakeSpeaker {}

const marching = "A prim little march. Only “mi” is a tiny bit loose."

test "the morning only moves on while it's playing" {
  tab = open_morning_seven()
  wait(3s)
  expect caption(tab) == lining_up
  tab.click("Start the march")
  wait(1.6s)
  tab.click("Pause")
  wait(3s)
  expect caption(tab) == lining_up
  tab.click("Carry on")
  wait(1.6s)
  expect caption(tab) == marching
}

test "a hidden tab misses nothing" {
  tab = open_morning_seven()
  tab.click("Start the march")
  wait(500ms)
  tab.hide()
  wait(1m)
  tab.show()
  wait(500ms)
  expect caption(tab) == lining_up
}

test "the chapters skip forward and back" {
  tab = open_morning_seven()
  expect tab.texts(css(".chapters button"))
    == ["March", "Hiccup", "Apple", "Sneeze", "Obsession", "Countdown", "Triumph"]
  tab.click("Skip to Obsession")
  expect caption(tab) == "The tongue can think of nothing but “mi”."
  tab.click("Skip to Apple")
  expect caption(tab) == "Somebody has packed an apple."
  expect tab.texts(css("[aria-current=step]")) == ["Apple"]
}

test "the photographer counts down, the tooth pops, and then the shutter clicks" {
  set_time_limit(2m)
  tab = open_morning_seven()
  tab.click("Skip to Countdown")
  wait(700ms)
  var captions = List<Text>()
  for _ in 0..6 {
    captions.push(caption(tab))
    wait(1152ms)
  }

  expect captions == [
    "“Big smile now! Three…”",
    "“Big smile now! Three… two…”",
    "“Big smile now! Three… two… one…”",
    "Pop. Down the stairs it goes.",
    "Pop. Down the stairs it goes.",
    "Click. That one’s going on the fridge.",
  ]
}

test "an address with no such morning gets some other one" {
  tab = open_tab("/?morning={each("0", "10000", "tooth")}")
  expect caption(tab) == lining_up
}

test "it fits a phone, either way up, with the start button in sight" {
  (width, height) = each((320, 640), (390, 780), (844, 390))
  tab = open_tab("/?morning=4")
  tab.resize(width, height)
  expect not tab.overflows_horizontally(css("html"))
  expect not tab.bounding_box(css("header")).overlaps(tab.bounding_box(css(".gauge")))
  start = tab.bounding_box("Start the march")
  expect start.y + start.height <= F64(height)
}
