// The readings here were worked out apart from the page, by integrating along each wire.
import test_tabs { BrowserTab, css, wait }
import ./progress { Progress }
import ./testing/fixtures {
  borderline_coil, lopsided, square_coil, two_peaks_beads, two_peaks_boats,
}
import ./testing/page {
  canvas, color_at, drag_through, is_gold, move_to, open_game, open_saved, open_wired, pixel_of,
  status,
}

with test_tabs

test "a coil lifts the bead and wins, but only while the current is on" {
  tab = open_game()
  expect tab.is_visible("Start here") and tab.is_disabled("Connect the wire")
  drag_through(tab, square_coil)
  expect tab.texts(css(".tag")) == ["Bead: 22.8", "Boat: 0.3"]
  expect tab.texts(css(".gauge"))
    == ["Weakest bead 22.8 mT lifts above 15.0 mT", "Roughest boat 0.3 mT tips above 6.0 mT"]
  expect status(tab).starts_with("Connected.")
  wait(1s)
  expect is_gold(tab, 0, -92) and not is_gold(tab, 0, -365)

  tab.click("Switch on")
  expect status(tab).starts_with("Solved!")
  wait(2s)
  expect is_gold(tab, 0, -365) and not is_gold(tab, 0, -92)

  tab.click("Reverse")
  expect tab.count(css(".sparks.backward")) == 1
  expect tab.texts(css(".tag")) == ["Bead: 22.8", "Boat: 0.3"]
    and status(tab).starts_with("Solved!")
}

test "a wire that misses the bead leaves it down" {
  tab = open_game()
  drag_through(tab, [(600, -340), (700, 300), (160, 980)])
  tab.click("Switch on")
  expect tab.texts(css(".tag")) == ["Bead: 0.8 / 15.0", "Boat: 5.4"]
    and tab.count(css(".passed")) == 0
  expect status(tab).starts_with("1 bead is still down.")
  wait(2s)
  expect is_gold(tab, 0, -92)
}

test "a tipped boat spoils a lifted bead, and is drawn on its side" {
  tab = open_game()
  drag_through(tab, [
    (-100, -180), (100, -180), (100, 20), (-100, 20), (-100, -180), (600, -340), (160, 980),
  ])
  expect tab.texts(css(".tag.passed")) == ["Bead: 20.9", "Boat: 8.2"]
  wait(1s)

  // This is the white side of the sail.
  expect color_at(tab, 590, -400).g > 245
  tab.click("Switch on")
  expect status(tab).starts_with("1 boat has tipped.")
  wait(2s)
  expect color_at(tab, 590, -400).g < 200
}

test "pulling a live wire under the boat tips it at once, and Undo rights it" {
  tab = open_game()
  drag_through(tab, square_coil)
  tab.click("Switch on")
  move_to(tab, 100, 20)
  tab.pointer_down()
  move_to(tab, 850, -480)
  expect tab.count(css(".tag.boat.passed")) == 1 and tab.count(css(".sparks.forward")) == 1
  tab.pointer_up()
  tab.click("Undo")
  expect status(tab).starts_with("Solved!")
}

test "the gauges show the weakest bead and the roughest boat" {
  tab = open_saved(Progress(level: :two_peaks))
  drag_through(tab, [(-470, -150), (0, -230), (160, 980)])
  tab.click("Switch on")
  expect tab.texts(css(".tag"))
    == ["Bead: 6.5 / 16.0", "Bead: 0.5 / 16.0", "Boat: 1.1", "Boat: 10.0", "Boat: 0.5"]
  expect tab.texts(css(".gauge b")) == ["0.5 mT", "10.0 mT"]
  expect tab.is_visible("lifts above 16.0 mT")
  expect status(tab).starts_with("2 beads are still down, and 1 boat has tipped.")
}

// How far along a bar its fill ends and its notch stands.
fn expect_bar(tab: BrowserTab, selector: Str, fill: F64, notch: F64) {
  bar = tab.bounding_box(css("{selector} .bar"))
  expect (tab.bounding_box(css("{selector} .fill")).width / bar.width).is_near(fill, 0.005)
  expect ((tab.bounding_box(css("{selector} .notch")).x - bar.x) / bar.width).is_near(notch, 0.005)
}

test "the bars are to scale, and a tag hangs just under its boat" {
  tab = open_game()
  drag_through(tab, [(600, -340), (700, 300), (160, 980)])
  expect_bar(tab, ".gauge.bead", 0.8 / 22.5, 15.0 / 22.5)
  expect_bar(tab, ".gauge.boat", 5.4 / 9.0, 6.0 / 9.0)
  expect_bar(tab, ".spool", 30.41 / 50.0, 33.0 / 50.0)

  (x, y) = pixel_of(tab, 600, -340)
  picture = tab.bounding_box(canvas)
  tag = tab.bounding_box(css(".tag.boat"))
  expect (tag.x + tag.width / 2.0).is_near(picture.x + x, 1.0)
  expect 15.0 < tag.y - picture.y - y < 30.0
}

test "each bead and boat has its own tag, and only those past their limits light up" {
  tab = open_wired(:two_peaks, lopsided)
  expect tab.texts(css(".tag"))
    == ["Bead: 22.5", "Bead: 0.2 / 16.0", "Boat: 10.1", "Boat: 1.1", "Boat: 0.3"]
  expect tab.texts(css(".tag.passed")) == ["Bead: 22.5", "Boat: 10.1"]
  expect tab.texts(css(".gauge.passed b")) == ["10.1 mT"]

  picture = tab.bounding_box(canvas)
  tags = tab.bounding_boxes(css(".tag"))
  for i, spot in two_peaks_beads + two_peaks_boats {
    (x, y) = pixel_of(tab, spot.0, spot.1)
    expect (tags[i].x + tags[i].width / 2.0).is_near(picture.x + x, 1.0)
    expect 15.0 < tags[i].y - picture.y - y < 45.0
  }
}

test "a bead and a boat that read exactly their displayed limits haven't passed them" {
  tab = open_wired(:first_loop, borderline_coil(-198, 552))
  tab.click("Switch on")
  expect tab.texts(css(".tag")) == ["Bead: 15.0 / 15.0", "Boat: 6.0"]
  expect tab.count(css(".passed")) == 0 and status(tab).starts_with("1 bead is still down.")
}

test "a bead and a boat that read just over their displayed limits have passed them" {
  tab = open_wired(:first_loop, borderline_coil(-196, 554))
  tab.click("Switch on")
  expect tab.texts(css(".tag.passed")) == ["Bead: 15.3", "Boat: 6.1"]
  expect tab.count(css(".gauge.passed")) == 2 and status(tab).starts_with("1 boat has tipped.")
}
