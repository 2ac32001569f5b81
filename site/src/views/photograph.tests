import test_tabs { BoundingBox, css, role, wait }
import ../music/speaker { Speaker }
import ../test_helpers/layouts { expect_no_faults, windows }
import ../test_helpers/visits {
  FakeSpeaker, caption, open_morning_seven, open_page, open_photograph, phone,
}

with test_tabs
with Speaker = FakeSpeaker {}

test "there's a photograph after the shutter, which counts the prods and can be saved" {
  tab = open_morning_seven()
  tab.click("Skip to Countdown")
  expect tab.count(css(".print")) == 0
  open_photograph(tab)
  prods = tab.count(css(".note.sour"))
  expect tab.texts(css("dialog p"))
    == ["It took {prods} prods of the tongue and 3 mishaps to shift “mi”."]

  tab.click("Save the photograph")
  wait(400ms)
  [file] = tab.downloads() else panic("there should be one download")
  expect file.name == "picture-day-7.png" and file.body[1..].starts_with("PNG")

  tab.click("Next, please!")
  expect tab.count(role(:dialog)) == 0 and tab.count(css(".print")) == 0
  expect tab.address() != "/?morning=7"
}

test "the morning ends on the photograph, and can then be played again" {
  set_time_limit(3m)
  tab = open_morning_seven(window: phone)
  tab.click("Skip to Triumph")
  wait(24s)
  expect tab.count(role(:dialog)) == 0
  wait(2s)
  tab.click("Close")
  wait(400ms)
  expect tab.count(role(:dialog)) == 0 and tab.is_disabled("Sprinkle fa")

  tab.click("Play it again")
  expect caption(tab).starts_with("Picture day.") and tab.address() == "/?morning=7"
  expect tab.count(css(".print")) == 0 and tab.count(css(".gauge .tooth")) == 1
}

fn is_within(inner: BoundingBox, outer: BoundingBox) -> Bool {
  outer.x <= inner.x
    and inner.x + inner.width <= outer.x + outer.width
    and outer.y <= inner.y
    and inner.y + inner.height <= outer.y + outer.height
}

test "in each window, the whole print and all its buttons show without scrolling" {
  set_time_limit(3m)
  tab = open_page(
    "/?morning=7&meddling=2w",
    window: (568, 270),
    has_touch_screen: each(true, false),
  )
  tab.click("Skip to Triumph")
  wait(26s)
  expect_no_faults(tab, windows, size => {
    (album, print) = (tab.bounding_box(role(:dialog)), tab.bounding_box(css("dialog canvas")))
    rest = tab.bounding_boxes(css("dialog :is(p, button)"))
    expect rest.size == 5 and not tab.overflows_horizontally(css("dialog, dialog button"))
    expect is_within(album, BoundingBox { x: 0.0, y: 0.0, width: size.x, height: size.y })
    if not (rest + [print]).all(it => is_within(it, album)) { return ["cut off"] }
    if rest.any(it => it.overlaps(print)) { return ["overlapped"] }
    if print.height < 0.4 * size.y { ["a small print"] } else { [] }
  })
}

// The scripts in site/test listen to the file.
test "a save shows that it's working, also once the photograph is closed, and can be stopped" {
  set_time_limit(2m)
  tab = open_morning_seven()
  open_photograph(tab)
  tab.click("Save the march")
  expect tab.attribute("Save the march", "aria-busy") == "true"
  tab.click("Close")
  expect tab.has_text(css("main"), "Saving the march…")
  tab.click("Stop")
  wait(1s)
  expect not tab.has_text(css("main"), "Saving the march…") and tab.downloads().is_empty()
}
