// This has the real speaker. A reload hides the tab, which hushes the speaker, and a page that's
// unloading can't call a fake.
import test_tabs { css }
import ./visits { caption, open_morning_seven }

with test_tabs

const lining_up = "Picture day. Line up by height, and leave that tooth alone."

test "a new morning starts from the top, and its address brings it back" {
  tab = open_morning_seven()
  tab.click("Skip to Triumph")
  tab.click("New morning")
  subtitle = tab.texts(css("h1 + p"))
  expect caption(tab) == lining_up and tab.address() != "/?morning=7"
  tab.reload()
  expect tab.texts(css("h1 + p")) == subtitle
}

test "a reload waits at the start, and keeps the meddling" {
  tab = open_morning_seven()
  tab.click("Apple")
  tab.reload()
  expect tab.is_visible("Start the march") and tab.address() == "/?morning=7&meddling=2w"
  tab.click("Skip to Triumph")
  expect tab.count(css(".note.sour")) == 101
}
