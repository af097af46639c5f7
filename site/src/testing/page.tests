// Steps that open the page, work it and read it back. Places are in the dish's units.
import json
import test_tabs { BrowserTab, TestColor, css, open_blank_tab, open_tab }
import ./fixtures { progress_with, wire_of }
import /site/src/design { Design }
import /site/src/dish { Point }
import /site/src/levels { Level }
import /site/src/progress { Progress }

pub const canvas = css("canvas")

// Every frame of a wait has to be painted, so the tests ask for few.
const slow_frame_rate = 5

pub fn open_game(browser: Str = "tab") -> BrowserTab {
  open_saved(Progress(level: :first_loop), browser: browser)
}

pub fn open_saved(kept: Progress, browser: Str = "tab") -> BrowserTab {
  open_text(json.encode(kept), browser: browser)
}

pub fn open_text(saved: Str, browser: Str = "tab") -> BrowserTab {
  tab = open_blank_tab(browser: browser)
  tab.store(:local, "progress", saved)
  tab.visit("/")
  tab.set_frame_rate(slow_frame_rate)
  tab
}

pub fn open_wired(level: Level, places: [(Int, Int)]) -> BrowserTab {
  open_saved(progress_with(level, places.map(((x, y)) => Point(x, y))))
}

pub fn open_solved(level: Level) -> BrowserTab {
  open_wired(level, level.solution().points().map(point => (point.x, point.y)))
}

pub fn open_draft(design: Design, places: [(Int, Int)], browser: Str = "tab") -> BrowserTab {
  var kept = Progress()
  kept.record(:workshop(design), wire_of(places, design), false)
  open_saved(kept, browser: browser)
}

pub fn open_link(code: Str, browser: Str = "tab") -> BrowserTab {
  tab = open_blank_tab(browser: browser)
  tab.visit("/#{code}")
  tab.set_frame_rate(slow_frame_rate)
  tab
}

// Opens the page again in the same browser, where it shares the first tab's storage.
pub fn open_second_tab() -> BrowserTab {
  tab = open_tab("/")
  tab.set_frame_rate(slow_frame_rate)
  tab
}

// The camera's numbers are written out again here, so that a slip in either shows.
pub fn pixel_of(tab: BrowserTab, x: Int, y: Int) -> (F64, F64) {
  scale = tab.bounding_box(canvas).width / 2200.0
  ((F64(x) + 1100.0) * scale, (F64(y) * 0.72 + 980.0) * scale)
}

pub fn move_to(tab: BrowserTab, x: Int, y: Int) {
  (across, down) = pixel_of(tab, x, y)
  tab.point_at(canvas, across, down)
}

// Presses at the first place and moves through the rest, without letting go.
pub fn hold_through(tab: BrowserTab, places: [(Int, Int)], by_finger: Bool = false) {
  for i, place in places {
    (x, y) = pixel_of(tab, place.0, place.1)
    if by_finger {
      if i == 0 { tab.finger_down(canvas, x, y) } else { tab.finger_move(canvas, x, y) }
    } else {
      tab.point_at(canvas, x, y)
      if i == 0 { tab.pointer_down() }
    }
  }
}

pub fn let_go(tab: BrowserTab, by_finger: Bool = false) {
  if by_finger { tab.finger_up() } else { tab.pointer_up() }
}

pub fn drag_through(tab: BrowserTab, places: [(Int, Int)], by_finger: Bool = false) {
  hold_through(tab, places, by_finger: by_finger)
  let_go(tab, by_finger: by_finger)
}

// A loop around the first puzzle's bead, by the keys that README.md gives. It's left unconnected.
pub fn lay_loop_by_keys(tab: BrowserTab) {
  runs: List<(Text, Int)> = [
    ("right", 1), ("up", 23), ("right", 4), ("down", 4), ("left", 4), ("up", 4), ("right", 4),
  ]
  for (key, count) in runs {
    for _ in 0..count { tab.press(key) }
  }
}

pub fn set_field(tab: BrowserTab, label: Str, text: Str) {
  tab.type(label, text)
  tab.press("enter")
}

// Presses Share, and gives the code of the link that's shown.
pub fn share(tab: BrowserTab) -> Text {
  tab.click("Share")
  code = tab.value("Link").cut('#').1 else panic("a link has a fragment")
  tab.click("Done")
  code
}

pub fn remove_pond(tab: BrowserTab) {
  tab.click("Shared puzzles")
  tab.click("Remove Pond")
  tab.click("Remove it")
  tab.click("Back to the dish")
}

pub fn heading(tab: BrowserTab) -> Text { tab.texts(css("main h2")).join("") }

pub fn status(tab: BrowserTab) -> Text { tab.texts(css(".coach [role=status]")).join("") }

pub fn refusal(tab: BrowserTab) -> Text { tab.texts(css(".refusal")).join("") }

pub fn wire_used(tab: BrowserTab) -> Text { tab.texts(css(".spool b")).join("") }

pub fn saved_progress(tab: BrowserTab) -> Progress {
  json.decode<Progress>(tab.stored(:local, "progress") else panic("something is saved"))
}

pub fn saved_points(tab: BrowserTab, level: Level) -> List<Point> {
  saved_progress(tab).wire_for(:built_in(level)).points()
}

// Where the saved draft's beads stand, and then its boats.
pub fn saved_spots(tab: BrowserTab) -> List<(Int, Int)> {
  saved_progress(tab).draft().spots().map(spot => (spot.x, spot.y))
}

pub fn color_at(tab: BrowserTab, x: Int, y: Int) -> TestColor {
  (across, down) = pixel_of(tab, x, y)
  tab.color_at(canvas, across, down)
}

pub fn is_gold(tab: BrowserTab, x: Int, y: Int) -> Bool {
  color = color_at(tab, x, y)
  color.r > 180 and color.r > color.b + 80 and color.g > 120
}
