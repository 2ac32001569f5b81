import test_tabs { role }
import ../music/speaker { Speaker }
import ../test_helpers/visits { FakeSpeaker, open_morning_seven }

with test_tabs
with Speaker = FakeSpeaker {}

test "the keys play, pause, mute and start a new morning, and one that's held down counts once" {
  tab = open_morning_seven()
  tab.key_down("p")
  tab.key_repeat("p")
  tab.key_up("p")
  expect tab.is_visible("Pause")
  tab.press("p")
  tab.press("m")
  expect tab.is_visible("Carry on") and tab.attribute("Mute", "aria-pressed") == "true"
  tab.press("n")
  expect tab.address() != "/?morning=7"
}

test "the notes open and close" {
  tab = open_morning_seven()
  tab.click("How it works")
  expect tab.has_text(role(:dialog), "Throw a paper plane")
  tab.click("Close")
  expect tab.count(role(:dialog)) == 0
}

test "the notes explain what's kept, and open at their top on a phone" {
  tab = open_morning_seven()
  tab.resize(375, 553)
  tab.click("How it works")
  for words in [
    "take over", "red cross", "“Copy link”", "“Leave it alone”", "“Save the march”",
    "“Take it back”", "Take back the last mark", "all that was dropped comes back",
  ] {
    expect tab.has_text(role(:dialog), words)
  }

  expect tab.bounding_box(role(:heading, "Notes on the model")).y > 0.0
  expect tab.bounding_box("Close").y < 500.0 and tab.is_focused("Close")
}
