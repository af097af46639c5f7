// Steps that the page tests share. Places are in the dish's units.
import test_tabs { BrowserTab, TestColor, css, open_tab }

pub const canvas = css("canvas")

pub fn open_game() -> BrowserTab {
  tab = open_tab("/")
  tab.set_frame_rate(5)
  tab
}

// The camera's numbers are written out again here, so that a slip in either shows.
pub fn pixel_of(tab: BrowserTab, x: Int, y: Int) -> (F64, F64) {
  scale = tab.bounding_box(canvas).width / 2200.0
  ((F64(x) + 1100.0) * scale, (F64(y) * 0.72 + 860.0) * scale)
}

pub fn move_to(tab: BrowserTab, x: Int, y: Int) {
  (across, down) = pixel_of(tab, x, y)
  tab.point_at(canvas, across, down)
}

pub fn drag_through(tab: BrowserTab, places: [(Int, Int)]) {
  for i, (x, y) in places {
    move_to(tab, x, y)
    if i == 0 { tab.pointer_down() }
  }

  tab.pointer_up()
}

pub fn color_at(tab: BrowserTab, x: Int, y: Int) -> TestColor {
  (across, down) = pixel_of(tab, x, y)
  tab.color_at(canvas, across, down)
}

pub fn wire_used(tab: BrowserTab) -> Text { tab.texts(css(".spool b")).join("") }
