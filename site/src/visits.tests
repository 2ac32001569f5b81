// Helpers for the page tests.
import test_tabs { BrowserTab, css, open_tab }

// In morning 7, "mi" is loose and leans to the right. A step takes 192 ms, so a bar takes 1.152 s.
// Its mishaps are a hiccup, the apple and the sneeze.
pub fn open_morning_seven() -> BrowserTab {
  tab = open_tab("/?morning=7")
  tab.set_frame_rate(5)
  tab
}

pub fn caption(tab: BrowserTab) -> Text { tab.texts(css(".caption"))[0] }
