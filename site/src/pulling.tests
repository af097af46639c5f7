// A win that's shown in the middle of a pull counts, however the pull ends.
import test_tabs { BrowserTab }
import ./helpers { move_to, open_wired, square_coil, status, wire_used }

with test_tabs

// Sets a best of 33.6 cm with the square coil, and then holds its corner where it wins at 33.1.
fn pull_to_a_shorter_win(tab: BrowserTab) {
  tab.click("Switch on")
  move_to(tab, 100, -180)
  tab.pointer_down()
  move_to(tab, 70, -150)
  expect status(tab).starts_with("Solved!") and wire_used(tab) == "33.1 of 50 cm"
  expect tab.is_visible("Best: 33.6 cm")
}

test "a win that's still in the hand counts when it's switched off, reeled in or undone" {
  set_time_limit(120s)
  (key, length) = [("s", "33.1"), ("backspace", "31.1"), ("ctrl+z", "33.6")][each(0..3)]
  tab = open_wired(:first_loop, square_coil)
  pull_to_a_shorter_win(tab)
  tab.press(key)
  expect wire_used(tab) == "{length} of 50 cm" and tab.is_visible("Best: 33.1 cm")
  expect tab.is_visible("Switch off") == (key == "ctrl+z")
  tab.pointer_up()
  tab.reload()
  expect tab.is_visible("Best: 33.1 cm")
  tab.click("Best wire")
  expect wire_used(tab) == "33.1 of 50 cm"
}
