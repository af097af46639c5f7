// A press on a boat as it's drawn picks it up, tipped or not.
import test_tabs { BrowserTab, wait }
import ./design { Sketch }
import ./dish { Point }
import ./helpers {
  color_at, design_of, drag_through, open_draft, pond_sketch, saved_progress, square_coil,
  touch_through,
}

with test_tabs

fn open_tipped(beads: List<Point>, boats: List<Point>) -> BrowserTab {
  tab = open_draft(design_of(Sketch { ..pond_sketch, beads, boats }), square_coil)
  tab.click("Boats")
  tab.click("Switch on")
  wait(2s)
  tab
}

fn boats(tab: BrowserTab) -> List<Point> { saved_progress(tab).draft().boats }

// Paper is the only thing in the dish that's pale, or once it has tipped, pink.
fn is_paper(tab: BrowserTab, x: Int, y: Int) -> Bool {
  color = color_at(tab, x, y)
  color.r > 165 and color.r > color.b + 5 and color.b > 90 and color.g < color.b + 30
}

test "a tipped boat is dragged from where it's drawn, or from its ring" {
  set_time_limit(120s)
  tab = open_tipped(pond_sketch.beads, [Point(100, 400)])
  expect is_paper(tab, 130, 270)
  y = each(270, 400)
  places = [(130, y), (600, y)]
  if each(false, true) { touch_through(tab, places) } else { drag_through(tab, places) }
  expect boats(tab) == [Point(570, 400)] and tab.is_visible("Switch on")
  tab.click("Undo")
  expect boats(tab) == [Point(100, 400)] and tab.is_disabled("Undo")
}

test "a boat is picked up high on the spikes" {
  set_time_limit(120s)
  tab = open_tipped([], [Point(0, -80)])
  expect is_paper(tab, 30, -290)
  drag_through(tab, [(30, -290), (530, -290)])
  expect boats(tab) == [Point(500, -80)]
}
