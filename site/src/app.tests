import test_tabs { BrowserTab, TestColor, css, open_tab, wait }

with test_tabs

// The color at a place that's given in the poster's own units.
fn ink_at(tab: BrowserTab, x: F64, y: F64) -> TestColor {
  scale = tab.bounding_box(css("canvas")).width / 1200.0
  tab.color_at(css("canvas"), x * scale, y * scale)
}

fn is_drowned(tab: BrowserTab, y: F64) -> Bool {
  color = ink_at(tab, 45.0, y)
  color.g > color.r
}

test "the poster turns green below the waterline while the button is held" {
  tab = open_tab("/")
  tab.set_frame_rate(10)
  tab.key_down("space")
  wait(2s)

  // Two seconds raise the sea by 240, from the ground at y = 700.
  expect [430.0, 490.0, 600.0].map(y => is_drowned(tab, y)) == [false, true, true]
  tab.key_up("space")
  wait(2s)
  expect not is_drowned(tab, 600.0)
}

const alarm = TestColor { r: 255, g: 59, b: 36, a: 255 }

// After 2.9 seconds the current has run for 124 ticks. By hand, that puts the horse's landing at
// x = 359 and the cymbals' at 718, both on cobbles, and the bed's at 841, on cobbles too.
test "a shadow is drawn where each thing will land, in red if that's hard" {
  tab = open_tab("/")
  tab.set_frame_rate(10)
  tab.key_down("space")
  wait(2900ms)
  tab.key_up("space")
  for _ in 0..2 {
    for x in [359.0, 718.0, 841.0] {
      expect [ink_at(tab, x - 20.0, 700.0), ink_at(tab, x + 20.0, 700.0)] == [alarm, alarm]
    }

    wait(500ms)
  }
}
