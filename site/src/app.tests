import test_tabs { css, wait }
import ./testing/fixtures { square_coil }
import ./testing/links { pond_code }
import ./testing/page {
  brightness_across, canvas, color_at, drag_through, open_game, pixel_of, status, wire_used,
}

with test_tabs

test "a drag lays wire where the pointer goes, and the spool counts it" {
  tab = open_game()
  drag_through(tab, [(-160, 980), (-160, 0), (160, 0)])
  expect wire_used(tab) == "13.0 of 50 cm"
  wait(1s)
  expect color_at(tab, -160, 500).r > 190 and color_at(tab, 160, 500).r < 60
  tab.click("Connect the wire")
  wait(1s)
  expect wire_used(tab) == "22.8 of 50 cm" and color_at(tab, 160, 500).r > 190
}

test "a drag in many steps costs what one click along the same line does" {
  set_time_limit(120s)
  tab = open_game()
  steps = List.filled_by(71, i => (-160 + i, 980 - 24 * i))
  drag_through(tab, if each(false, true) { steps } else { [(-90, -700)] })
  expect wire_used(tab) == "16.9 of 50 cm"
}

test "a drag from the right terminal of a bare spool lays nothing, and is told where to start" {
  set_time_limit(120s)
  tab = open_game()
  if each(false, true) { tab.click("Hint") }
  drag_through(tab, [(160, 980), (100, 0), (-100, 0), (-160, 980)])
  expect wire_used(tab) == "0.0 of 50 cm" and tab.is_disabled("Undo")
  expect status(tab) == "Start at the left terminal. The wire ends at the right one."

  drag_through(tab, [(-160, 0)])
  drag_through(tab, [(160, 980)])
  expect status(tab).starts_with("Connected.")
  tab.click("Clear")
  expect not status(tab).starts_with("Start at")
}

test "reeling in and clearing can be undone and redone" {
  tab = open_game()
  expect ["Undo", "Redo", "Reel in", "Clear"].all(tool => tab.is_disabled(tool))
  drag_through(tab, [(-160, 0)])
  tab.click("Reel in")
  expect wire_used(tab) == "7.8 of 50 cm"
  tab.click("Clear")
  expect wire_used(tab) == "0.0 of 50 cm"
  tab.click("Undo")
  tab.click("Undo")
  expect wire_used(tab) == "9.8 of 50 cm"
  tab.click("Redo")
  expect wire_used(tab) == "7.8 of 50 cm"
}

test "a second finger is ignored, and an interrupted touch is kept as one step, and saved" {
  tab = open_game()
  (x, y) = pixel_of(tab, -160, 0)
  tab.finger_down(canvas, x, y)
  tab.finger_down(canvas, x + 100.0, y, finger: 2)
  tab.finger_move(canvas, x + 200.0, y, finger: 2)
  tab.finger_up(finger: 2)
  expect wire_used(tab) == "9.8 of 50 cm"
  tab.cancel_touch()
  expect wire_used(tab) == "9.8 of 50 cm"
  tab.click("Undo")
  expect wire_used(tab) == "0.0 of 50 cm"
  tab.click("Redo")
  tab.reload()
  expect wire_used(tab) == "9.8 of 50 cm"
}

test "a stroke that's interrupted by the right terminal is saved, and stays unconnected" {
  tab = open_game()
  (x, y) = pixel_of(tab, -160, 930)
  tab.finger_down(canvas, x, y)
  tab.finger_move(canvas, pixel_of(tab, 160, 930).0, y)
  tab.cancel_touch()
  tab.reload()
  expect wire_used(tab) == "3.7 of 50 cm" and tab.is_visible("Connect the wire")
}

test "spikes rise when it's on, are the same when it's reversed, and sink when it's off" {
  tab = open_game()
  drag_through(tab, square_coil)
  wait(1s)

  // This line crosses both strands, clear of the glow of the bead, and ends on calm liquid.
  calm = brightness_across(tab, 100)
  tab.click("Switch on")
  wait(2s)
  bristling = brightness_across(tab, 100)
  expect calm.all(light => light > 20) and bristling.any(light => light < 10)
  expect bristling.first() == calm.first() and bristling.last() == calm.last()

  expect color_at(tab, -188, 980).r > 200 and color_at(tab, 188, 980).r < 100
  tab.click("Reverse")
  wait(2s)
  expect color_at(tab, -188, 980).r < 100 and color_at(tab, 188, 980).r > 200
  expect brightness_across(tab, 100) == bristling

  tab.click("Switch off")
  wait(2s)
  expect brightness_across(tab, 100) == calm
}

test "the page fits a phone, a tablet and a laptop" {
  tab = open_game()
  for width in [320, 390, 820, 900, 1280] {
    tab.resize(width, 800)
    expect not tab.overflows_horizontally(css("html"))
  }
}

test "nothing breaks under random use" {
  set_time_limit(120s)
  tab = open_game()
  if each(false, true) {
    tab.visit("/#{pond_code()}")
    tab.click("Copy to Workshop")
  }

  tab.run_random_steps(40)
  expect tab.count(canvas) == 1
}
