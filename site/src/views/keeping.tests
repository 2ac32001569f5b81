import test_tabs { css, open_tab, role }
import ../music/speaker { Speaker }
import ../test_helpers/layouts { windows }
import ../test_helpers/visits { FakeSpeaker, open_morning_seven, open_page }

with test_tabs
with Speaker = FakeSpeaker {}

const copied = "Link copied."

test "Copy link copies the whole address, meddling and all, and says so" {
  tab = open_morning_seven()
  tab.click("Apple")
  tab.click("Copy link")
  expect tab.copied() == "https://page.test/?morning=7&meddling=2w" and tab.is_visible(copied)
  expect tab.is_visible("Pause")
}

test "before the start, the link is to the morning that's waiting" {
  tab = open_tab("/")
  tab.click("Copy link")
  (_, some(seed)) = (tab.copied() else "").cut_text("/?morning=") else panic("it has no morning")
  expect tab.has_text(css("h1 + p"), "March no. {seed},") and tab.address() == "/?morning={seed}"
  expect tab.is_visible("Start the march")
}

test "Copy link and Leave it alone have keys, and Leave it alone keeps the focus when pressed" {
  tab = open_tab("/?morning=7&meddling=2w")
  tab.press("c")
  expect tab.copied() == "https://page.test/?morning=7&meddling=2w"
  tab.press("l")
  expect tab.address() == "/?morning=7"
  tab.press("a")
  tab.press_in("Copy link", "tab")
  tab.press("enter")
  expect tab.address() == "/?morning=7" and tab.is_focused("Leave it alone")
}

test "in each window, the three buttons fit beside the stave, whose row is no higher for them" {
  set_time_limit(3m)
  tab = open_page("/?morning=7", has_touch_screen: each(true, false))
  for (width, height) in windows {
    tab.resize(width, height)
    row = tab.bounding_box(css(".score"))
    expect row.height == 60.0 and tab.bounding_box(css(".stave")).width > row.width / 2.0
    for it in tab.bounding_boxes(css(".keeping button, .stave p")) {
      expect it.y >= row.y and it.y + it.height <= row.y + row.height
    }

    expect not tab.overflows_horizontally(css("html, .score, .keeping, .keeping button"))
  }
}

test "in each window, Take it back has its name, and is beside Leave it alone and a Tab from it" {
  set_time_limit(3m)
  tab = open_tab("/?morning=7&meddling=2w")
  for (width, height) in windows {
    tab.resize(width, height)
    tab.press_in("Leave it alone", "tab")
    expect tab.is_focused(role(:button, "Take it back"))
    (leave, undo) = (tab.bounding_box("Leave it alone"), tab.bounding_box("Take it back"))
    expect undo.y == leave.y and 0.0 < undo.x - leave.x - leave.width < 6.0
    expect undo.y + undo.height < F64(height) + 1.0 and undo.width > 36.0
    expect not undo.overlaps(tab.bounding_box(css("#model")))
    expect tab.bounding_box(css(".undo svg")).width > 10.0
  }
}
