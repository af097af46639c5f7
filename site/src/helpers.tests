// Steps that the page tests share. Places are in the dish's units.
import json
import test_tabs { BrowserTab, TestColor, css, open_blank_tab }
import ./progress { Progress }

pub const canvas = css("canvas")

pub fn open_game() -> BrowserTab { open_saved(Progress(level: :first_loop)) }

pub fn open_saved(kept: Progress) -> BrowserTab {
  tab = open_blank_tab()
  tab.store(:local, "progress", json.encode(kept))
  tab.visit("/")
  tab.set_frame_rate(5)
  tab
}

// The camera's numbers are written out again here, so that a slip in either shows.
pub fn pixel_of(tab: BrowserTab, x: Int, y: Int) -> (F64, F64) {
  scale = tab.bounding_box(canvas).width / 2200.0
  ((F64(x) + 1100.0) * scale, (F64(y) * 0.72 + 980.0) * scale)
}

pub fn move_to(tab: BrowserTab, x: Int, y: Int) {
  (across, down) = pixel_of(tab, x, y)
  tab.point_at(canvas, across, down)
}

pub fn drag_through(tab: BrowserTab, places: [(Int, Int)]) {
  for i, (x, y) in places {
    move_to(tab, x, y)
    if i == 0 { tab.pointer_down() }
  }

  tab.pointer_up()
}

pub fn color_at(tab: BrowserTab, x: Int, y: Int) -> TestColor {
  (across, down) = pixel_of(tab, x, y)
  tab.color_at(canvas, across, down)
}

pub fn wire_used(tab: BrowserTab) -> Text { tab.texts(css(".spool b")).join("") }

// A square coil around the first puzzle's bead, from terminal to terminal, which is 33.6 cm.
pub const square_coil: List<(Int, Int)> = [
  (-160, 980), (-100, 900), (-100, -180), (100, -180), (100, 20), (-100, 20), (-100, -180),
  (100, -180), (100, 900), (160, 980),
]

// How bright the picture is along a line across the dish, from x = -300 to 300.
pub fn brightness_across(tab: BrowserTab, y: Int) -> List<Int> {
  var found = List<Int>()
  for x in -300..=300 by 30 { found.push(color_at(tab, x, y).g) }
  found
}

pub fn status(tab: BrowserTab) -> Text { tab.texts(css(".coach [role=status]")).join("") }
