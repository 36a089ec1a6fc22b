import test_tabs { BrowserTab, TestColor, css, open_blank_tab, wait }

// A small window, and few frames, keep the tests quick.
pub fn open_game(frame_rate: Int = 10) -> BrowserTab {
  tab = open_blank_tab()
  tab.resize(700, 560)
  tab.set_frame_rate(frame_rate)
  tab.visit("/")
  wait(200ms)
  tab
}

// The color at a place that's given in the poster's own units.
pub fn ink_at(tab: BrowserTab, x: F64, y: F64) -> TestColor {
  scale = tab.bounding_box(css("canvas")).width / 1200.0
  tab.color_at(css("canvas"), x * scale, y * scale)
}
