// Asks what Take it back does to the page. The scripts in site/test count the history's steps, and
// listen to the file that's saved.
import test_tabs { BrowserTab, css, wait }
import ./music/speaker { Speaker }
import ./test_helpers/visits {
  FakeSpeaker, epitaph, open_morning_seven, open_photograph, phone, steps_sounded,
}

with test_tabs
with Speaker = FakeSpeaker {}

// The newest toast, which is the one that shows.
fn says(tab: BrowserTab, words: Str) -> Bool { tab.has_text(css(".toast:first-of-type"), words) }

fn place(tab: BrowserTab) -> Text? { tab.attribute(css(".stave svg"), "width") }

test "a link's apple and paper plane both count, while neither is taken back" {
  set_time_limit(3m)
  tab = open_morning_seven("2w257z", window: phone)
  expect epitaph(tab).contains("93 prods of the tongue and 5 mishaps")
}

test "before the start, a link's last mark goes, and the morning still waits in silence" {
  set_time_limit(3m)
  tab = open_morning_seven("2w257z", window: phone)
  tab.click("Take it back")
  expect says(tab, "Took back the paper plane.") and tab.address() == "/?morning=7&meddling=2w"
  wait(1s)
  expect tab.is_visible("Start the march") and steps_sounded().is_empty()
  expect epitaph(tab).contains("101 prods of the tongue and 4 mishaps")
}

test "each press of U takes one mark, until there are none and it does nothing" {
  set_time_limit(3m)
  tab = open_morning_seven("2w98aC160lz", window: phone)
  for (what, query, marks, tally) in [
    ("paper plane", "&meddling=2w98aC160l", 3, "4 sprinkles and 1 mishap"),
    ("sprinkles on high re", "&meddling=2w98aC", 2, "3 sprinkles and 1 mishap"),
    ("sprinkles on low sol", "&meddling=2w", 1, "0 sprinkles and 1 mishap"),
    ("apple", "", 0, "0 sprinkles and 0 mishaps"),
  ] {
    expect not tab.is_disabled("Take it back")
    tab.press("u")
    expect says(tab, "Took back the {what}.") and tab.address() == "/?morning=7{query}"
    expect tab.count(css(".marks *")) == marks
    expect tab.texts(css(".chapters p")) == ["Meddling: {tally}."]
  }

  expect tab.is_disabled("Take it back") and tab.is_disabled("Leave it alone")
  wait(4s)
  before = tab.screen()
  tab.press("u")
  tab.press_in("Take it back", "enter")
  expect tab.screen() == before and tab.count(css(".toast")) == 0 and tab.address() == "/?morning=7"
  expect epitaph(tab).contains("89 prods of the tongue and 3 mishaps")
}

test "ten seconds in, the march plays on, or else stays muted and paused at its place" {
  set_time_limit(3m)
  is_stopped = each(false, true)
  tab = open_morning_seven("2w98aC160lz", window: phone)
  tab.click("Start the march")
  wait(10s)
  if is_stopped {
    tab.click("Mute")
    tab.click("Pause")
  }

  (before, hushes, sounded) = (place(tab), Speaker.hush.calls.size, steps_sounded().size)
  tab.click("Take it back")
  wait(1s)
  expect tab.count(css(".marks .mishap")) == 1 and tab.count(css(".marks .sprinkle")) == 2
  expect tab.attribute("Mute", "aria-pressed") == "{is_stopped}"
  expect tab.is_visible("Carry on") == is_stopped and (place(tab) == before) == is_stopped
  expect Speaker.hush.calls.size == hushes and (steps_sounded().size == sounded) == is_stopped
  expect steps_sounded() == List.filled_by(steps_sounded().size, i => i)
  expect epitaph(tab).contains("95 prods of the tongue and 4 mishaps")
}

test "another press can take the place of what went, and Back finds that one" {
  set_time_limit(3m)
  tab = open_morning_seven("2w257z", window: phone)
  tab.click("Take it back")
  tab.click("Take it back")
  expect tab.is_focused("Take it back")
  tab.click("Sneeze")
  expect tab.address() == "/?morning=7&meddling=2x"
  expect epitaph(tab).contains("99 prods of the tongue and 4 mishaps")
  tab.click("New morning")
  tab.back()
  expect tab.address() == "/?morning=7&meddling=2x"
}

test "Copy link gives what's left" {
  tab = open_morning_seven("2l258z", window: phone)
  tab.click("Take it back")
  tab.click("Copy link")
  expect tab.copied() == "https://page.test/?morning=7&meddling=2l"
}

test "taking back what led up to the photograph puts the print away, until it's taken again" {
  set_time_limit(3m)
  tab = open_morning_seven("2w257z", window: phone)
  expect epitaph(tab).contains("93 prods") and tab.is_focused("Look at the photograph")

  // Like the other keys, it does nothing behind a dialog.
  tab.press("enter")
  tab.press("u")
  expect tab.address() == "/?morning=7&meddling=2w257z"
  tab.click("Close")
  wait(400ms)
  (hushes, sounded) = (Speaker.hush.calls.size, steps_sounded().size)
  tab.press("u")
  wait(600ms)
  expect Speaker.hush.calls.size > hushes and steps_sounded()[sounded] == 259
  expect tab.count(css(".print")) == 0
  expect tab.attribute("Skip to Obsession", "aria-current") == "step"

  // The print had the focus, and the key still works without it.
  tab.press("u")
  expect tab.address() == "/?morning=7" and epitaph(tab).contains("89 prods")
}

const rest_is_back = "The rest is back."

test "taking back a stray press brings back the four marks that it dropped" {
  set_time_limit(3m)
  tab = open_morning_seven("2w98aC160lz", window: phone)
  tab.click("Sprinkle do")
  expect tab.address() == "/?morning=7&meddling=2d"
  wait(each(0s, 2s))
  tab.press("u")
  expect says(tab, "Took back the sprinkles on do. {rest_is_back}")
  expect tab.address() == "/?morning=7&meddling=2w98aC160lz" and tab.count(css(".marks *")) == 4
  expect epitaph(tab).contains("90 prods of the tongue and 5 mishaps")
  tab.press("u")
  expect says(tab, "Took back the paper plane.") and not says(tab, rest_is_back)
  expect tab.address() == "/?morning=7&meddling=2w98aC160l"
}

test "the rest only comes back with the press that dropped it, and not after a later one" {
  set_time_limit(3m)
  tab = open_morning_seven("2w98aC160lz", window: phone)
  tab.click("Start the march")
  wait(10s)
  tab.click("Sprinkle low ti")
  taken_over = tab.address()
  wait(2s)
  tab.click("Sprinkle high re")
  tab.press("u")
  expect tab.address() == taken_over and tab.count(css(".marks *")) == 2
  expect says(tab, "Took back the sprinkles on high re.") and not says(tab, rest_is_back)
  tab.press("u")
  expect tab.address() == "/?morning=7&meddling=2w98aC160lz" and says(tab, rest_is_back)
}

test "a takeover is remembered through a copied link, a mute, a pause, a skip and a replay" {
  set_time_limit(3m)
  tab = open_morning_seven("2w98aC160lz", window: phone)
  for label in ["Sprinkle do", "Copy link", "Mute", "Pause", "Skip to Triumph"] { tab.click(label) }
  wait(26s)
  tab.click("Close")
  tab.click("Play it again")
  wait(1.6s)
  tab.press("u")
  expect says(tab, "Took back the sprinkles on do. {rest_is_back}")
  expect tab.address() == "/?morning=7&meddling=2w98aC160lz" and tab.is_visible("Pause")
  before = place(tab)
  wait(1s)
  expect place(tab) != before
}

test "only the latest takeover is remembered" {
  set_time_limit(3m)
  tab = open_morning_seven("2w257z", window: phone)
  tab.click("Start the march")
  wait(10s)
  tab.click("Sprinkle low ti")
  taken_over = tab.address()
  tab.click("Skip to March")
  wait(5s)
  tab.click("Sprinkle do")
  expect tab.address() != taken_over and tab.count(css(".marks *")) == 2
  tab.press("u")
  expect tab.address() == taken_over and says(tab, rest_is_back)
  tab.press("u")
  expect tab.address() == "/?morning=7&meddling=2w" and not says(tab, rest_is_back)
}

test "a takeover is forgotten on leaving its morning, even if Back returns to it" {
  set_time_limit(3m)
  way_out = each("New morning", "Leave it alone", "Next, please!")
  tab = open_morning_seven("2w98aC160lz", window: phone)
  tab.click("Sprinkle do")
  if way_out == "Next, please!" { open_photograph(tab) }
  tab.click(way_out)
  tab.click("Sprinkle do")
  tab.press("u")
  expect tab.count(css(".marks *")) == 0 and not says(tab, rest_is_back)
  tab.back()
  expect tab.address() == "/?morning=7&meddling=2d"
  tab.press("u")
  expect tab.address() == "/?morning=7" and not says(tab, rest_is_back)
}
