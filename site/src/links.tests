// Asks what the address holds, and what it brings back.
import test_tabs { BrowserTab, css, open_tab, wait }
import ./music/speaker { Speaker }
import ./visits { FakeSpeaker, caption, epitaph, open_morning_seven }

with test_tabs
with Speaker = FakeSpeaker {}

const early_apple = "/?morning=7&meddling=2w"
const left_alone = "It took 89 prods of the tongue and 3 mishaps to shift “mi”."
const with_apple = "It took 101 prods of the tongue and 4 mishaps to shift “mi”."
const set_aside = "That link’s meddling couldn’t be used, so this one is left alone."

fn open_link(address: Str) -> BrowserTab {
  tab = open_tab(address, browser: "a friend's")
  tab.resize(400, 700)
  tab.set_frame_rate(5)
  tab
}

test "an early apple is there after playing it again, going back, or opening the address" {
  set_time_limit(3m)
  tab = open_morning_seven()
  tab.resize(400, 700)
  tab.click("Apple")
  expect tab.address() == early_apple
  tab.click("Skip to Triumph")
  wait(26s)
  expect tab.texts(css("dialog p")) == [with_apple]
  tab.click("Close")
  tab.click("Play it again")
  expect epitaph(tab) == with_apple
  tab.click("Skip to March")
  expect epitaph(tab) == with_apple and tab.address() == early_apple
  tab.click("Pause")

  sounded = Speaker.play.calls.size
  friend = open_link(early_apple)
  wait(2s)
  expect friend.is_visible("Start the march") and Speaker.play.calls.size == sounded
  expect caption(friend).starts_with("Picture day.") and epitaph(friend) == with_apple
}

test "a refused press in a replay drops nothing, and a sprinkle drops the plane that was to come" {
  set_time_limit(3m)
  tab = open_morning_seven()
  tab.resize(400, 700)
  tab.click("Apple")
  tab.click("Skip to Obsession")
  wait(1s)
  tab.click("Paper plane")
  with_plane = tab.address()
  expect with_plane == "{early_apple}257z" and epitaph(tab).contains("and 5 mishaps")

  tab.click("Skip to Sneeze")
  wait(1s)
  tab.press("h")
  expect epitaph(tab).contains("and 5 mishaps") and tab.address() == with_plane

  tab.click("Skip to Sneeze")
  wait(1s)
  tab.click("Sprinkle do")
  expect epitaph(tab).contains("and 4 mishaps") and tab.address() == "{early_apple}239d"
}

test "meddling that can't be used is all set aside, with a sentence" {
  set_time_limit(3m)
  tab = open_link("/?morning=7&meddling={each("!!!", "2w303x", "", "%E0%A4%A")}")
  expect caption(tab) == set_aside and tab.address() == "/?morning=7"
  tab.click("Start the march")
  expect caption(tab).starts_with("Picture day.") and epitaph(tab) == left_alone
}

test "meddling with no such morning is set aside too" {
  tab = open_link("/?morning=0&meddling=2w")
  expect caption(tab) == set_aside and not tab.address().contains("meddling")
}
