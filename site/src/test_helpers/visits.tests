// Helpers for the page tests.
import test_tabs { BrowserTab, css, open_tab, wait }
import ../music/speaker { Speaker }
import ../rules/morning { Step }
import ../rules/plan { Plan }

// The page waits for the real speaker to wake, which takes real time, so a test that watches the
// clock uses this one. The scripts in site/test listen to the real one.
pub data FakeSpeaker { lag: Size = 0 }

pub FakeSpeaker is Speaker {
  fn wake(self) {}
  fn is_waking(self) -> Bool { false }
  fn latency_ms(self) -> Size { @lag }
  fn play(self, _plan: Plan, _step: Step, _delay_ms: Int, _joins_on: Bool) {}
  fn hush(self) {}
}

// In morning 7, "mi" is loose and leans to the right. A step takes 192 ms, so a bar takes 1.152 s.
// Its mishaps are a hiccup, the apple and the sneeze.
pub fn open_morning_seven() -> BrowserTab {
  tab = open_tab("/?morning=7")
  tab.set_frame_rate(5)
  tab
}

pub fn caption(tab: BrowserTab) -> Text { tab.texts(css(".caption"))[0] }

// Skips to the photograph, reads what's under it, and closes it.
pub fn epitaph(tab: BrowserTab) -> Text {
  tab.click("Skip to Triumph")
  wait(1s)
  tab.press_in("Look at the photograph", "enter")
  written = tab.texts(css("dialog p"))[0]
  tab.click("Close")
  written
}
