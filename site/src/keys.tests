import random
import test_tabs
import ./dish { Point }
import ./testing/page { lay_loop_by_keys, open_game, open_wired, saved_points, status, wire_used }

with test_tabs

test "the first puzzle can be won with the keyboard alone" {
  set_time_limit(120s)
  tab = open_game()
  lay_loop_by_keys(tab)
  expect wire_used(tab) == "22.0 of 50 cm"
  tab.press("s")
  tab.key_down("s")
  tab.key_repeat("s")
  tab.key_up("s")
  tab.press("up")
  expect status(tab).starts_with("Solved!")

  tab.press("backspace")
  expect tab.is_visible("Connect the wire") and tab.is_visible("End here")
  tab.press("ctrl+z")
  expect tab.is_visible("Switch on")
}

test "the keys can lay a piece on a slant" {
  tab = open_game()
  tab.press("up")
  for _ in 0..12 { tab.press("shift+right") }

  // That's the long side of a triangle of 5, 12 and 13.
  expect wire_used(tab) == "1.3 of 50 cm"
}

test "the keys can lay a wire through any points, to the millimeter" {
  set_time_limit(240s)
  tab = open_wired(:first_loop, [(0, 0)])
  var dice = random.new(1), points: List<Point> = [Point(0, 0)], tip = Point(0, 0)
  for _ in 0..8 {
    (right, down) = (dice.below(13) - 6, dice.below(9) - 4)
    tab.press("up")
    for _ in 0..right.abs() {
      tab.press(if right > 0 { "shift+right" } else { "shift+left" })
    }

    for _ in 0..down.abs() {
      tab.press(if down > 0 { "shift+down" } else { "shift+up" })
    }

    tip = Point(tip.x + 10 * right, tip.y - 50 + 10 * down)
    points.push(tip)
  }

  expect saved_points(tab, :first_loop) == points
}

test "keys leave the wire alone while the rules are open" {
  tab = open_game()
  tab.click("How to play")
  expect tab.is_visible("Lift every bead. Tip no boats.")
  tab.press("up")
  tab.click("Back to the dish")
  tab.press("up")
  expect wire_used(tab) == "0.5 of 50 cm"
}
