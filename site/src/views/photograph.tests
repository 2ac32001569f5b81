import test_tabs { css, role, wait }
import ../music/speaker { Speaker }
import ../visits { FakeSpeaker, caption, open_morning_seven }

with test_tabs
with Speaker = FakeSpeaker {}

test "there's a photograph after the shutter, which counts the prods and can be saved" {
  tab = open_morning_seven()
  tab.click("Skip to Countdown")
  expect tab.count(css(".print")) == 0
  tab.click("Skip to Triumph")
  wait(1s)
  tab.press_in("Look at the photograph", "enter")
  prods = tab.count(css(".note.sour"))
  expect tab.texts(css("dialog p"))
    == ["It took {prods} prods of the tongue and 3 mishaps to shift “mi”."]

  tab.click("Save the photograph")
  wait(400ms)
  [file] = tab.downloads() else panic("there should be one download")
  expect file.name == "picture-day-7.png" and file.body[1..].starts_with("PNG")

  tab.click("Next, please!")
  expect tab.count(role(:dialog)) == 0 and tab.count(css(".print")) == 0
  expect tab.address() != "/?morning=7"
}

test "the morning ends on the photograph, and can then be played again" {
  set_time_limit(3m)
  tab = open_morning_seven()
  tab.resize(400, 700)
  tab.click("Skip to Triumph")
  wait(24s)
  expect tab.count(role(:dialog)) == 0
  wait(2s)
  tab.click("Close")
  wait(400ms)
  expect tab.count(role(:dialog)) == 0 and tab.is_disabled("Sprinkle fa")

  tab.click("Play it again")
  expect caption(tab).starts_with("Picture day.") and tab.address() == "/?morning=7"
  expect tab.count(css(".print")) == 0 and tab.count(css(".gauge .tooth")) == 1
}
