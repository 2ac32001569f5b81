import test_tabs { BrowserTab, css, wait }
import ../music/speaker { Speaker }
import ../test_helpers/visits { FakeSpeaker, open_morning_seven, open_page, phone }

with test_tabs
with Speaker = FakeSpeaker {}

test "on an upright phone, the ⓘ button is beside the others, and the mishaps are in the window" {
  tab = open_morning_seven()
  tab.resize(375, 553)
  expect tab.bounding_box("How it works").y == tab.bounding_box("Start the march").y
  expect tab.bounding_boxes(css(".mishaps button")).all(it => it.y + it.height <= 553.0)
}

// Common phones, and then windows on each side of a breakpoint.
const windows_from_360 = [
  (360, 560), (375, 553), (390, 664), (412, 780), (415, 560), (416, 560), (639, 576), (640, 576),
]

fn expect_one_row(tab: BrowserTab, first: Str, least_side: F64) {
  expect tab.texts(css(".play")) == [first]
  for (width, height) in windows_from_360 {
    tab.resize(width, height)
    buttons = tab.bounding_boxes(css(".transport button"))
    expect buttons.size == 4 and buttons.all(it => min(it.width, it.height) >= least_side)
    for i in 1..buttons.size {
      (before, button) = (buttons[i - 1], buttons[i])
      expect button.y == before.y and button.x >= before.x + before.width + 6.0
    }

    expect not tab.overflows_horizontally(css("html, .controls, .transport, .transport button"))
  }
}

test "from 360 wide, the four buttons share a row at their full height, whatever the first says" {
  set_time_limit(3m)
  (has_touch_screen, least_side) = each((true, 44.0), (false, 32.0))
  tab = open_page("/?morning=7", has_touch_screen: has_touch_screen)
  expect_one_row(tab, "Start the march", least_side)
  tab.click("Start the march")
  expect_one_row(tab, "Pause", least_side)
  tab.click("Pause")
  expect_one_row(tab, "Carry on", least_side)
  tab.click("Skip to Triumph")
  wait(26s)
  tab.click("Close")
  expect_one_row(tab, "Play it again", least_side)
}

// How much of each chapter's part of the bar is filled, in percent.
fn fillings(tab: BrowserTab) -> List<Int> {
  List.filled_by(tab.count(css(".bar")), i => {
    style = tab.attribute(css(".chapters button:nth-of-type({i + 1}) .bar span"), "style") else ""
    style.replace("width: ", "").replace("%;", "").to_int() else panic("its style is “{style}”")
  })
}

test "the chapters' bar begins empty, is full up to the chapter on show, and ends full" {
  set_time_limit(3m)
  tab = open_morning_seven(window: phone)
  expect fillings(tab) == [0, 0, 0, 0, 0, 0, 0]
  tab.click("Skip to Obsession")
  expect fillings(tab) == [100, 100, 100, 100, 0, 0, 0]
  tab.click("Skip to Triumph")
  wait(26s)
  tab.click("Close")
  expect tab.is_visible("Play it again") and fillings(tab) == [100, 100, 100, 100, 100, 100, 100]
}

fn tally(tab: BrowserTab) -> List<Text> { tab.texts(css(".chapters p")) }

test "an early apple gets a mishap's mark near the bar's left end, until it's left alone" {
  tab = open_morning_seven()
  expect tab.count(css(".marks *")) == 0 and tally(tab) == ["Meddling: 0 sprinkles and 0 mishaps."]
  bar = tab.bounding_box(css(".chapters"))
  tab.click("Apple")
  expect tab.count(css(".marks *")) == 1 and tally(tab) == ["Meddling: 0 sprinkles and 1 mishap."]
  expect (tab.bounding_box(css(".marks .mishap")).x - bar.x).abs() < 5.0
  expect tab.bounding_box(css(".chapters")) == bar
  tab.click("Leave it alone")
  expect tab.count(css(".marks *")) == 0
}

test "each mark is in its own chapter, from before the start until it's dropped" {
  // A plane and two sprinkles halfway through the obsession, and a sprinkle after the last step.
  tab = open_morning_seven("2w274aBz186a")
  expect tally(tab) == ["Meddling: 3 sprinkles and 2 mishaps."]
  (obsession, triumph) =
    (tab.bounding_box("Skip to Obsession"), tab.bounding_box("Skip to Triumph"))
  [_, plane, sprinkles, last] = (
    tab.bounding_boxes(css(".mishap")) + tab.bounding_boxes(css(".sprinkle"))
  ).map(it => it.x + it.width / 2.0) else panic("there should be four marks")
  expect [plane, sprinkles].all(x => x.is_near(obsession.x + obsession.width / 2.0, 1.0))
  expect last.is_near(triumph.x + triumph.width, 1.0)

  tab.click("Skip to Sneeze")
  tab.click("Sprinkle do")
  expect tally(tab) == ["Meddling: 1 sprinkle and 1 mishap."]
  expect tab.count(css("[aria-label='Skip to Sneeze'] .sprinkle")) == 1
  expect tab.count(css(".marks *")) == 2
}
