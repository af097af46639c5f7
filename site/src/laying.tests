// Laying wire by a pointer, taking it up again, and Undo.
import test_tabs { wait }
import ./testing/page { color_at, drag_through, open_game, status, wire_used }

with test_tabs

test "a drag lays wire where the pointer goes, and the spool counts it" {
  tab = open_game()
  drag_through(tab, [(-160, 980), (-160, 0), (160, 0)])
  expect wire_used(tab) == "13.0 of 50 cm"
  wait(1s)
  expect color_at(tab, -160, 500).r > 190 and color_at(tab, 160, 500).r < 60
  tab.click("Connect the wire")
  wait(1s)
  expect wire_used(tab) == "22.8 of 50 cm" and color_at(tab, 160, 500).r > 190
}

test "a drag in many steps costs what one click along the same line does" {
  set_time_limit(120s)
  tab = open_game()
  steps = List.filled_by(71, i => (-160 + i, 980 - 24 * i))
  drag_through(tab, if each(false, true) { steps } else { [(-90, -700)] })
  expect wire_used(tab) == "16.9 of 50 cm"
}

test "a drag from the right terminal of a bare spool lays nothing, and is told where to start" {
  set_time_limit(120s)
  tab = open_game()
  if each(false, true) { tab.click("Hint") }
  drag_through(tab, [(160, 980), (100, 0), (-100, 0), (-160, 980)])
  expect wire_used(tab) == "0.0 of 50 cm" and tab.is_disabled("Undo")
  expect status(tab) == "Start at the left terminal. The wire ends at the right one."

  drag_through(tab, [(-160, 0)])
  drag_through(tab, [(160, 980)])
  expect status(tab).starts_with("Connected.")
  tab.click("Clear")
  expect not status(tab).starts_with("Start at")
}

test "a wire that runs short says so, and still connects" {
  tab = open_game()
  drag_through(tab, [(-160, -900), (-160, 900), (-160, -900)])
  expect status(tab) == "There's little more wire than it takes to get home."
  tab.click("Connect the wire")
  expect tab.is_enabled("Switch on")
}

test "reeling in and clearing can be undone and redone" {
  tab = open_game()
  expect ["Undo", "Redo", "Reel in", "Clear"].all(tool => tab.is_disabled(tool))
  drag_through(tab, [(-160, 0)])
  tab.click("Reel in")
  expect wire_used(tab) == "7.8 of 50 cm"
  tab.click("Clear")
  expect wire_used(tab) == "0.0 of 50 cm"
  tab.click("Undo")
  tab.click("Undo")
  expect wire_used(tab) == "9.8 of 50 cm"
  tab.click("Redo")
  expect wire_used(tab) == "7.8 of 50 cm"
}

test "Undo goes back 200 steps, and no further" {
  set_time_limit(240s)
  tab = open_game()
  tab.press("up")
  for _ in 0..100 {
    tab.press("shift+right")
    tab.press("shift+left")
  }

  for _ in 0..199 { tab.press("ctrl+z") }
  expect tab.is_enabled("Undo")
  tab.press("ctrl+z")
  expect tab.is_disabled("Undo") and wire_used(tab) == "0.5 of 50 cm"
}
