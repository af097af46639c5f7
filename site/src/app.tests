// The page as a whole.
import test_tabs { css, open_tab }
import ./testing/links { pond_code }
import ./testing/page { canvas, heading, lay_loop_by_keys, open_game, status, wire_used }

with test_tabs

test "README.md's example goes from a first visit to a win" {
  set_time_limit(120s)
  tab = open_tab("/")
  tab.set_frame_rate(1)
  expect heading(tab) == "The Open Dish"
  tab.click("Play First Loop")
  lay_loop_by_keys(tab)
  expect wire_used(tab) == "22.0 of 50 cm"
  tab.press("s")
  tab.press("s")
  expect status(tab) == "Solved! Every bead is up, and every boat is calm."
}

test "the page fits a phone, a tablet and a laptop" {
  tab = open_game()
  for width in [320, 390, 820, 900, 1280] {
    tab.resize(width, 800)
    expect not tab.overflows_horizontally(css("html"))
  }
}

test "nothing breaks under random use" {
  set_time_limit(120s)
  tab = open_game()
  if each(false, true) {
    tab.visit("/#{pond_code()}")
    tab.click("Copy to Workshop")
  }

  tab.run_random_steps(40)
  expect tab.count(canvas) == 1
}
