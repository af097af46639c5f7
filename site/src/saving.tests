// A wire that the player has made mustn't be lost.
import test_tabs { open_tab }
import ./helpers { drag_through, open_game, square_coil, wire_used }

with test_tabs

test "a tab that was left open doesn't erase the wire that another has laid since" {
  set_time_limit(120s)
  first = open_game()
  second = open_tab("/")
  drag_through(first, square_coil)
  second.click("Reverse")
  first.reload()
  expect wire_used(first) == "33.6 of 50 cm"
}
