// Asks what the address holds, and what it brings back.
import test_tabs { css, wait }
import ./music/speaker { Speaker }
import ./test_helpers/visits {
  FakeSpeaker, caption, epitaph, open_morning_seven, open_page, open_photograph, phone,
}

with test_tabs
with Speaker = FakeSpeaker {}

const early_apple = "/?morning=7&meddling=2w"
const left_alone = "It took 89 prods of the tongue and 3 mishaps to shift “mi”."
const with_apple = "It took 101 prods of the tongue and 4 mishaps to shift “mi”."
const set_aside = "That link’s meddling couldn’t be used, so the morning is left alone."

test "an early apple is there after playing it again, going back, or opening the address" {
  set_time_limit(3m)
  tab = open_morning_seven(window: phone)
  tab.click("Apple")
  expect tab.address() == early_apple
  tab.click("Skip to Triumph")
  wait(26s)
  expect tab.texts(css("dialog p")) == [with_apple]
  tab.click("Close")
  tab.click("Play it again")
  expect epitaph(tab) == with_apple
  tab.click("Skip to March")
  expect epitaph(tab) == with_apple and tab.address() == early_apple
  tab.click("Pause")

  sounded = Speaker.play.calls.size
  friend = open_page(early_apple, window: phone, browser: "a friend's")
  wait(2s)
  expect friend.is_visible("Start the march") and Speaker.play.calls.size == sounded
  expect caption(friend).starts_with("Picture day.") and epitaph(friend) == with_apple
}

test "a refused press in a replay drops nothing, and a sprinkle drops the plane that was to come" {
  set_time_limit(3m)
  tab = open_morning_seven(window: phone)
  tab.click("Apple")
  tab.click("Skip to Obsession")
  wait(1s)
  tab.click("Paper plane")
  with_plane = tab.address()
  expect with_plane == "{early_apple}257z" and epitaph(tab).contains("and 5 mishaps")

  tab.click("Skip to Sneeze")
  wait(1s)
  tab.press("h")
  expect epitaph(tab).contains("and 5 mishaps") and tab.address() == with_plane

  tab.click("Skip to Sneeze")
  wait(1s)
  tab.click("Sprinkle do")
  expect epitaph(tab).contains("and 4 mishaps") and tab.address() == "{early_apple}239d"
}

test "meddling that can't be used is all set aside, with a sentence" {
  set_time_limit(3m)
  tab = open_page("/?morning=7&meddling={each("!!!", "2w303x", "", "%E0%A4%A")}", window: phone)
  expect caption(tab) == set_aside and tab.address() == "/?morning=7"
  tab.click("Start the march")
  expect caption(tab).starts_with("Picture day.") and epitaph(tab) == left_alone
}

test "meddling with no such morning is set aside too" {
  tab = open_page("/?morning=0&meddling=2w", window: phone)
  expect caption(tab) == set_aside and not tab.address().contains("meddling")
}

test "Back and Forward go through the mornings, each with its meddling and waiting in silence" {
  set_time_limit(3m)
  tab = open_morning_seven(window: phone)
  tab.click("Apple")
  tab.click("Skip to Obsession")
  tab.click("Leave it alone")
  expect tab.address() == "/?morning=7" and tab.is_disabled("Leave it alone")
  expect tab.is_visible("Pause") and caption(tab).starts_with("Picture day.")
  expect epitaph(tab) == left_alone

  tab.click("New morning")
  for name in ["do", "fa", "la"] {
    tab.click("Sprinkle {name}")
    wait(400ms)
  }

  (new_morning, subtitle) = (tab.address(), tab.texts(css("h1 + p")))
  expect new_morning.ends_with("&meddling=2d2g2i")
  for (address, took) in [("/?morning=7", left_alone), (early_apple, with_apple)] {
    hushes = Speaker.hush.calls.size
    tab.back()
    sounded = Speaker.play.calls.size
    wait(1s)
    expect Speaker.hush.calls.size > hushes and Speaker.play.calls.size == sounded
    expect tab.address() == address and tab.is_visible("Start the march")
    expect tab.count(css(".note")) == 0 and epitaph(tab) == took
  }

  tab.forward()
  tab.forward()
  expect tab.is_visible("Start the march") and tab.texts(css("h1 + p")) == subtitle
  tab.click("Start the march")
  expect tab.address() == new_morning
}

test "Back finds a morning that was never started, and no other press is a step on the way" {
  tab = open_page("/", window: phone)
  first = tab.texts(css("h1 + p"))
  tab.click("New morning")
  tab.press_in("Leave it alone", "enter")
  for label in ["Sneeze", "Skip to Obsession", "Sprinkle do", "Mute", "Pause", "Skip to March"] {
    tab.click(label)
  }

  tab.back()
  expect tab.texts(css("h1 + p")) == first and tab.attribute("Mute", "aria-pressed") == "true"
}

test "Back from the next child's morning brings the last one, from its start" {
  tab = open_page(early_apple, window: phone)
  open_photograph(tab)
  tab.click("Next, please!")
  tab.back()
  expect tab.address() == early_apple and tab.count(css("dialog, .print")) == 0
  tab.click("Start the march")
  wait(1.2s)
  expect caption(tab) == "Somebody has packed an apple."
}

test "Back starts over even if the address is the same" {
  tab = open_page(early_apple, window: phone)
  tab.click("Leave it alone")
  tab.click("Apple")
  expect tab.address() == early_apple
  wait(1s)
  tab.back()
  expect tab.is_visible("Start the march")
}
