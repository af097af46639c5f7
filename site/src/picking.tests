// A press on a bead or a boat as it's drawn picks it up, tipped or not.
import test_tabs { BrowserTab, css, wait }
import ./design { Sketch }
import ./dish { Point }
import ./testing/fixtures { design_of, pond, pond_sketch, square_coil }
import ./testing/page { color_at, drag_through, move_to, open_draft, saved_progress }

with test_tabs

fn open_tipped(beads: List<Point>, boats: List<Point>) -> BrowserTab {
  tab = open_draft(design_of(Sketch { ..pond_sketch, beads, boats }), square_coil)
  tab.click("Boats")
  tab.click("Switch on")
  wait(2s)
  tab
}

fn boats(tab: BrowserTab) -> List<Point> { saved_progress(tab).draft().boats }

// Paper is cream, or pink once it has tipped, and a bead's halo may gild it.
fn is_paper(tab: BrowserTab, x: Int, y: Int) -> Bool {
  color = color_at(tab, x, y)
  color.r > 165 and color.r > color.b + 5 and color.b > 90
}

test "a tipped boat is dragged from where it's drawn, or from its ring" {
  set_time_limit(120s)
  tab = open_tipped(pond_sketch.beads, [Point(100, 400)])
  expect is_paper(tab, 130, 270)
  y = each(270, 400)
  drag_through(tab, [(130, y), (600, y)], by_finger: each(false, true))
  expect boats(tab) == [Point(570, 400)] and tab.is_visible("Switch on")
  tab.click("Undo")
  expect boats(tab) == [Point(100, 400)] and tab.is_disabled("Undo")
}

test "a boat is picked up high on the spikes" {
  set_time_limit(120s)
  tab = open_tipped([], [Point(0, -80)])
  expect is_paper(tab, 30, -290)
  drag_through(tab, [(30, -290), (530, -290)])
  expect boats(tab) == [Point(500, -80)]
}

// Which tags change as the hand carries what it has picked up out of the dish, where it's refused.
fn picked_at(tab: BrowserTab, x: Int, y: Int) -> List<Int> {
  before = tab.texts(css(".tag"))
  move_to(tab, x, y)
  tab.pointer_down()
  move_to(tab, -1090, 1100)
  after = tab.texts(css(".tag"))
  tab.pointer_up()
  List.filled_by(after.size, i => i).filter(i => before.get(i) != after[i])
}

// The picture itself says where the second boat is drawn, by what changes when it's taken away. It
// stands in front of the first one, or of a bead that's drawn over it.
test "a press on any paper that shows picks up that boat, whatever else is near" {
  set_time_limit(240s)
  (beads, behind, spot) = [
    (List<Point>(), Point(110, 250), Point(100, 400)),
    (List<Point>(), Point(-30, -300), Point(-10, -80)),
    ([Point(-10, -30)].list(), Point(600, 0), Point(0, -170)),
    (List<Point>(), Point(600, -480), Point(600, -340)),
  ][each(0..4)]
  places = List.filled_by(77, i => (spot.x + 30 * (i % 7 - 3), spot.y - 40 * (i / 7)))
  tab = open_tipped(beads, [behind])
  without = places.map(((x, y)) => color_at(tab, x, y))
  tab.close()

  both = open_tipped(beads, [behind, spot])
  var on_paper = List<(Int, Int)>()
  for i, (x, y) in places {
    if is_paper(both, x, y) and color_at(both, x, y) != without[i] { on_paper.push((x, y)) }
  }

  expect on_paper.size >= 5
  both.set_frame_rate(1)
  for (x, y) in on_paper {
    expect (x, y, picked_at(both, x, y)) == (x, y, [beads.size + 1].list())
  }
}

test "a press beside a tipped boat takes it, unless that's by another's ring or out of reach" {
  set_time_limit(120s)
  tab = open_tipped([], [Point(100, 400), Point(320, 270)])
  expect not is_paper(tab, 40, 240) and picked_at(tab, 40, 240) == [0]
  expect not is_paper(tab, 215, 270) and picked_at(tab, 215, 270) == [1]
  drag_through(tab, [(-40, 240)])
  expect boats(tab).size == 3
}

test "while the current is off, a press where a boat would lie if it had tipped places another" {
  set_time_limit(120s)
  tab = open_draft(design_of(Sketch { ..pond_sketch, boats: [Point(100, 400)] }), square_coil)
  tab.click("Boats")
  drag_through(tab, [(130, 260)])
  expect boats(tab) == [Point(100, 400), Point(130, 260)]
}

test "a press on a bead picks it up, even with Boats chosen" {
  set_time_limit(120s)
  tab = open_draft(pond(), square_coil)
  tab.click("Boats")
  drag_through(tab, [(0, -80), (0, -400)])
  expect saved_progress(tab).draft().sketch() == Sketch { ..pond_sketch, beads: [Point(0, -400)] }
}
