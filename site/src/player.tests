// This has the real speaker. A reload hides the tab, which hushes the speaker, and a page that's
// unloading can't call a fake.
import test_tabs { css, wait }
import ./test_helpers/visits { caption, lining_up, open_morning_seven, phone }

with test_tabs

test "a new morning starts from the top, and its address brings it back" {
  tab = open_morning_seven()
  tab.click("Skip to Triumph")
  tab.click("New morning")
  subtitle = tab.texts(css("h1 + p"))
  expect caption(tab) == lining_up and tab.address() != "/?morning=7"
  tab.reload()
  expect tab.texts(css("h1 + p")) == subtitle
}

test "a reload waits at the start, and keeps the meddling" {
  tab = open_morning_seven()
  tab.click("Apple")
  tab.reload()
  expect tab.is_visible("Start the march") and tab.address() == "/?morning=7&meddling=2w"
  tab.click("Skip to Triumph")
  expect tab.count(css(".note.sour")) == 101
}

test "a reload forgets what a takeover dropped" {
  set_time_limit(3m)
  tab = open_morning_seven("2w98aC160lz", window: phone)
  tab.click("Start the march")
  wait(10s)
  tab.click("Sprinkle low ti")
  wait(2s)
  tab.click("Sprinkle high re")
  tab.reload()
  tab.press("u")
  tab.press("u")
  expect tab.address() == "/?morning=7&meddling=2w"
  expect tab.has_text(css(".toasts"), "Took back the sprinkles on low ti.")
  expect not tab.has_text(css(".toasts"), "The rest is back.")
}
