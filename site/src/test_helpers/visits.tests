// Helpers for the page tests.
import test_tabs { BrowserTab, css, open_blank_tab, wait }
import ../music/speaker { Speaker }
import ../rules/morning { Step }
import ../rules/plan { Plan }

// The page waits for the real speaker to wake, which takes real time, so a test that watches the
// clock uses this one. The scripts in site/test listen to the real one.
pub data FakeSpeaker { lag: Size = 0 }

pub FakeSpeaker is Speaker {
  fn wake(self) {}
  fn is_waking(self) -> Bool { false }
  fn latency_ms(self) -> Size { @lag }
  fn play(self, _plan: Plan, _step: Step, _delay_ms: Int, _joins_on: Bool) {}
  fn hush(self) {}
}

// This needs the FakeSpeaker.
pub fn steps_sounded() -> List<Int> { Speaker.play.calls.map(call => call.args.step.number) }

// A small window is quicker to paint.
pub const phone = (400, 700)

// The tab gets five frames a second, which keeps a long wait cheap. The page takes that for a slow
// device, so soon after the march starts it paints the model more coarsely.
pub fn open_page(
  address: Str,
  window: (Int, Int)? = none,
  has_touch_screen: Bool = false,
  browser: Str = "tab",
) -> BrowserTab {
  tab = open_blank_tab(browser: browser)
  if has_touch_screen { tab.add_touch_screen() }
  tab.visit(address)
  if window is some((width, height)) { tab.resize(width, height) }
  tab.set_frame_rate(5)
  tab
}

// In morning 7, "mi" is loose and leans to the right. A step takes 192 ms, so a bar takes 1.152 s.
// Its mishaps are a hiccup, the apple and the sneeze.
pub fn open_morning_seven(meddling: Str = "", window: (Int, Int)? = none) -> BrowserTab {
  query = if meddling.is_empty() { "" } else { "&meddling={meddling}" }
  open_page("/?morning=7{query}", window: window)
}

pub const lining_up = "Picture day. Line up by height, and leave that tooth alone."

pub fn caption(tab: BrowserTab) -> Text { tab.texts(css(".caption"))[0] }

// Skips to the triumph, waits for the print, and opens it.
pub fn open_photograph(tab: BrowserTab) {
  tab.click("Skip to Triumph")
  wait(1s)
  tab.press_in("Look at the photograph", "enter")
}

// Opens the photograph, reads what's under it, and closes it.
pub fn epitaph(tab: BrowserTab) -> Text {
  open_photograph(tab)
  written = tab.texts(css("dialog p"))[0]
  tab.click("Close")
  written
}
