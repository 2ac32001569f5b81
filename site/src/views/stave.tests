import test_tabs { css, wait }
import ../music/speaker { Speaker }
import ../test_helpers/visits { FakeSpeaker, open_morning_seven }

with test_tabs
with Speaker = FakeSpeaker {}

// Morning 7 begins do mi sol, sol sol, la. That "la" is on step 18, and nothing follows until 21.
test "the stave has just the notes that have been played, with the sour one crooked" {
  tab = open_morning_seven()
  tab.click("Start the march")
  expect tab.count(css(".note")) == 0
  wait(4s)
  expect tab.count(css(".note.prim")) == 5 and tab.count(css(".note.sour")) == 1
  expect tab.attribute(css(".note.sour"), "transform") == "translate(53 30) rotate(3)"
}

test "after the drop it gains whistles and no more sour notes, and going back rubs them out" {
  tab = open_morning_seven()
  tab.click("Skip to Triumph")
  sour = tab.count(css(".note.sour"))
  expect sour > 50 and tab.count(css(".note.whistle")) == 0
  wait(6s)
  expect tab.count(css(".note.sour")) == sour and tab.count(css(".note.whistle")) > 0
  tab.click("Skip to March")
  expect tab.count(css(".note")) == 0
}
