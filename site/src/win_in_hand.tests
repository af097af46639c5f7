// A win that's shown in the middle of a pull counts, however the pull ends.
import test_tabs { BrowserTab, css }
import ./keys
import ./testing/fixtures { borderline_coil, square_coil }
import ./testing/page {
  canvas, let_go, move_to, open_wired, pixel_of, saved_progress, status, wire_used,
}

with test_tabs

// Sets a best of 33.6 cm with the square coil, and then holds its corner where it wins at 33.1.
fn pull_to_a_shorter_win(tab: BrowserTab) {
  tab.click("Switch on")
  move_to(tab, 100, -180)
  tab.pointer_down()
  move_to(tab, 70, -150)
  expect status(tab).starts_with("Solved!") and wire_used(tab) == "33.1 of 50 cm"
  expect tab.is_visible("Best: 33.6 cm")
}

test "a win that's still in the hand counts when it's switched off, reeled in or undone" {
  set_time_limit(120s)
  (key, length) = [("s", "33.1"), ("backspace", "31.1"), ("ctrl+z", "33.6")][each(0..3)]
  tab = open_wired(:first_loop, square_coil)
  pull_to_a_shorter_win(tab)
  tab.press(key)
  expect wire_used(tab) == "{length} of 50 cm" and tab.is_visible("Best: 33.1 cm")
  expect tab.is_visible("Switch off") == (key == "ctrl+z")
  tab.pointer_up()
  tab.reload()
  expect tab.is_visible("Best: 33.1 cm")
  tab.click("Best wire")
  expect wire_used(tab) == "33.1 of 50 cm"
}

// The keys and the buttons are the page's own, so one that's added later is tried too.
test "whatever key or button is pressed in a winning pull, the best is as if it had been let go" {
  set_time_limit(240s)
  tab = open_wired(:first_loop, square_coil)
  tab.set_frame_rate(1)
  fresh = tab.stored(:local, "progress")
  pull_to_a_shorter_win(tab)
  buttons = tab.texts(css(".panel button:enabled, header > button")) + ["The Workshop"]
  tab.pointer_up()
  let_go = saved_progress(tab)
  expect let_go.best(:built_in(:first_loop))?.ceil_div(10) == 331

  by_key = each(false, true)
  shortcuts = keys.commands.map(command => command.keys.replace("mod", "ctrl"))
  for choice in if by_key { shortcuts } else { buttons } {
    tab.store(:local, "progress", fresh, is_heard: false)
    tab.reload()
    pull_to_a_shorter_win(tab)
    if by_key { tab.press(choice) } else { tab.press_in(choice, "enter") }
    tab.pointer_up()
    kept = saved_progress(tab)
    expect (choice, kept.bests, kept.best_wires) == (choice, let_go.bests, let_go.best_wires)
  }
}

test "the switch ends a pull, and reversing the current or showing the hint doesn't" {
  set_time_limit(120s)
  key = each("s", "r", "h")
  tab = open_wired(:first_loop, square_coil)
  pull_to_a_shorter_win(tab)
  tab.press(key)
  move_to(tab, 100, -180)
  expect wire_used(tab) == if key == "s" { "33.1 of 50 cm" } else { "33.6 of 50 cm" }
}

test "a win that's made by pulling a live wire is saved once it's let go or interrupted" {
  is_interrupted = each(false, true)
  tab = open_wired(:first_loop, borderline_coil(-198, 552))
  tab.click("Switch on")
  (x, y) = pixel_of(tab, 2, -80)
  tab.finger_down(canvas, x, y)
  tab.finger_move(canvas, x + 30.0, y)
  tab.press("r")
  expect status(tab).starts_with("Solved!") and tab.is_visible("1. First Loop, not solved")

  if is_interrupted { tab.cancel_touch() } else { tab.finger_up() }
  expect tab.is_visible("1. First Loop, solved")
}

test "a win that's still in the hand counts when the player goes on to the next puzzle" {
  set_time_limit(120s)
  tab = open_wired(:first_loop, borderline_coil(-198, 552))
  tab.click("Switch on")
  move_to(tab, 2, -80)
  tab.pointer_down()
  move_to(tab, 80, -80)
  tab.press_in("Play Two Peaks", "enter")
  tab.pointer_up()
  expect tab.is_visible("1. First Loop, solved")
}

test "a shorter win that's still in the hand becomes the best wire, and isn't laid over" {
  set_time_limit(120s)
  tab = open_wired(:first_loop, square_coil)
  tab.click("Switch on")
  move_to(tab, 100, 20)
  tab.pointer_down()
  move_to(tab, 80, 0)
  pulled = wire_used(tab)
  tab.press("b")
  tab.pointer_up()
  expect pulled < "33.6 of 50 cm" and wire_used(tab) == pulled and tab.is_visible("Switch on")
}
