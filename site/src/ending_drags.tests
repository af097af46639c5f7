// What ends a drag, what doesn't, and what's kept of it. Drags that win are in win_in_hand.tests.
import test_tabs
import ./testing/fixtures { pond, square_coil }
import ./testing/page {
  canvas, hold_through, let_go, move_to, open_draft, open_game, pixel_of, saved_spots, wire_used,
}

with test_tabs

test "a second finger is ignored, and an interrupted touch is kept as one step, and saved" {
  tab = open_game()
  (x, y) = pixel_of(tab, -160, 0)
  tab.finger_down(canvas, x, y)
  tab.finger_down(canvas, x + 100.0, y, finger: 2)
  tab.finger_move(canvas, x + 200.0, y, finger: 2)
  tab.finger_up(finger: 2)
  expect wire_used(tab) == "9.8 of 50 cm"
  tab.cancel_touch()
  expect wire_used(tab) == "9.8 of 50 cm"
  tab.click("Undo")
  expect wire_used(tab) == "0.0 of 50 cm"
  tab.click("Redo")
  tab.reload()
  expect wire_used(tab) == "9.8 of 50 cm"
}

test "a stroke that's interrupted by the right terminal is saved, and stays unconnected" {
  tab = open_game()
  (x, y) = pixel_of(tab, -160, 930)
  tab.finger_down(canvas, x, y)
  tab.finger_move(canvas, pixel_of(tab, 160, 930).0, y)
  tab.cancel_touch()
  tab.reload()
  expect wire_used(tab) == "3.7 of 50 cm" and tab.is_visible("Connect the wire")
}

test "connecting by a key ends a drag that's under way" {
  tab = open_game()
  move_to(tab, -160, 740)
  tab.pointer_down()
  tab.press("s")
  move_to(tab, 500, 0)
  tab.pointer_up()
  expect wire_used(tab) == "6.4 of 50 cm"
}

test "a button that's pressed in a drag saves what it would have just after the drag" {
  set_time_limit(240s)
  (hasty, patient) = (open_game(), open_game(browser: "another"))
  buttons = [
    "Hint", "Reverse", "Reel in", "Undo", "2. Two Peaks, not solved", "Connect the wire",
    "Switch on", "Switch off", "The Open Dish", "Clear", "Play First Loop",
    "1. First Loop, not solved", "How to play",
  ]
  for i, button in buttons {
    for tab in [hasty, patient] {
      move_to(tab, 30 * i, 600)
      tab.pointer_down()
      move_to(tab, 30 * i, 500)
    }

    hasty.press_in(button, "enter")
    hasty.pointer_up()
    patient.pointer_up()
    patient.press_in(button, "enter")
    expect hasty.stored(:local, "progress") == patient.stored(:local, "progress")
  }

  expect hasty.stored(:local, "progress") is not none
}

test "a drag that's interrupted, or left for another level, is put down and saved" {
  set_time_limit(120s)
  tab = open_draft(pond(), square_coil)
  tab.click("Boats")
  ((x, y), (to_x, to_y)) = (pixel_of(tab, 600, -340), pixel_of(tab, 500, 300))
  tab.finger_down(canvas, x, y)
  tab.finger_move(canvas, to_x, to_y)
  if each(false, true) {
    tab.cancel_touch()
  } else {
    tab.press_in("1. First Loop, not solved", "enter")
  }

  expect saved_spots(tab) == [(0, -80), (500, 300), (-600, -340)]
}

test "a key puts down the boat that's in the hand, as a step of its own, before it acts" {
  set_time_limit(120s)
  key = each("r", "ctrl+z", "up")
  tab = open_draft(pond(), square_coil)
  tab.click("Boats")
  hold_through(tab, [(600, -340), (600, 0)])
  tab.press(key)
  move_to(tab, 600, 300)
  let_go(tab)

  // The boat's y now, and after each of the buttons.
  (y, later): (Int, List<(Text, Int)>) = match key {
    "r" => (0, [("Undo", -340)])
    "ctrl+z" => (-340, [("Redo", 0)])
    else => (-50, [("Undo", 0), ("Undo", -340)])
  }

  expect saved_spots(tab) == [(0, -80), (600, y), (-600, -340)]
  for (button, then) in later {
    tab.click(button)
    expect saved_spots(tab) == [(0, -80), (600, then), (-600, -340)]
  }
}

test "B with no best wire, and the open level's own button, leave the wire in the hand" {
  set_time_limit(120s)
  tab = open_game()
  hold_through(tab, [(-160, 980), (-160, 0)])
  tab.press("b")
  tab.press_in("1. First Loop, not solved", "enter")
  move_to(tab, 160, 0)
  let_go(tab)
  expect wire_used(tab) == "13.0 of 50 cm"
  tab.click("Undo")
  expect wire_used(tab) == "0.0 of 50 cm" and tab.is_disabled("Undo")
}
