// Steps and questions for page tests, which give points in the stage's own units.
import test_tabs { BrowserTab, TestColor, css, open_tab, wait }

pub const canvas = css("#stage")

// The show runs the same at any frame rate, and a low one is quicker to test.
pub fn open_show() -> BrowserTab {
  tab = open_tab("/")
  tab.set_frame_rate(10)
  wait(200ms)
  tab
}

pub fn stage_scale(tab: BrowserTab) -> F64 { tab.bounding_box(canvas).width / 1200.0 }

pub fn color(tab: BrowserTab, x: F64, y: F64) -> TestColor {
  scale = stage_scale(tab)
  tab.color_at(canvas, x * scale, y * scale)
}

// Whether something solid that moves, such as a frog or the rod, is drawn at a point.
pub fn is_covered(tab: BrowserTab, x: F64, y: F64) -> Bool { color(tab, x, y).a == 255 }
