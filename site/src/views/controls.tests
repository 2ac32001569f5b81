import test_tabs { css }
import ../music/speaker { Speaker }
import ../visits { FakeSpeaker, open_morning_seven }

with test_tabs
with Speaker = FakeSpeaker {}

test "on an upright phone, the ⓘ button is beside the others, and the mishaps are in the window" {
  tab = open_morning_seven()
  tab.resize(375, 553)
  expect tab.bounding_box("How it works").y == tab.bounding_box("Start the march").y
  expect tab.bounding_boxes(css(".mishaps button")).all(it => it.y + it.height <= 553.0)
}
