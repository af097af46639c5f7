// The wire that set a best length is kept, and can be laid again.
import test_tabs { BrowserTab, open_tab }
import ./helpers { drag_through, open_game, open_text, small_coil, square_coil, status, wire_used }

with test_tabs

fn win_and_clear(tab: BrowserTab, places: [(Int, Int)]) {
  if tab.is_enabled("Clear") { tab.click("Clear") }
  drag_through(tab, places)
  tab.click("Switch on")
  expect status(tab).starts_with("Solved!")
  tab.click("Clear")
}

test "the best wire outlasts Clear and a reload, and only a shorter win replaces it" {
  set_time_limit(120s)
  tab = open_game()
  other = open_tab("/")
  other.set_frame_rate(5)
  expect not tab.is_visible("Best wire")
  win_and_clear(tab, square_coil)
  tab.reload()
  tab.click("Best wire")
  expect wire_used(tab) == "33.6 of 50 cm"
  tab.click("Switch on")
  expect status(tab).starts_with("Solved!")
  tab.click("Undo")
  expect wire_used(tab) == "0.0 of 50 cm" and tab.is_disabled("Undo")

  win_and_clear(tab, small_coil)
  expect tab.is_visible("Best: 31.5 cm") and tab.is_visible("1. First Loop, solved with a star")
  win_and_clear(tab, square_coil)
  for player in [tab, other] {
    player.click("Best wire")
    expect wire_used(player) == "31.5 of 50 cm"
    player.click("Clear")
  }
}

test "an older save's best keeps its star, and has no wire until it's beaten" {
  set_time_limit(120s)
  tab = open_text(`{"level":"first_loop","wires":{},"bests":{"first_loop":3180}}`)
  for has_won in [false, true] {
    if has_won { win_and_clear(tab, square_coil) }
    expect tab.is_visible("Best: 31.8 cm") and tab.is_visible("1. First Loop, solved with a star")
    expect not tab.is_visible("Best wire")
  }

  win_and_clear(tab, small_coil)
  expect tab.is_visible("Best: 31.5 cm") and tab.is_visible("Best wire")
}
