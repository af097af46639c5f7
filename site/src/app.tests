// The page as a whole.
import test_tabs { css }
import ./testing/links { pond_code }
import ./testing/page { canvas, open_game }

with test_tabs

test "the page fits a phone, a tablet and a laptop" {
  tab = open_game()
  for width in [320, 390, 820, 900, 1280] {
    tab.resize(width, 800)
    expect not tab.overflows_horizontally(css("html"))
  }
}

test "nothing breaks under random use" {
  set_time_limit(120s)
  tab = open_game()
  if each(false, true) {
    tab.visit("/#{pond_code()}")
    tab.click("Copy to Workshop")
  }

  tab.run_random_steps(40)
  expect tab.count(canvas) == 1
}
