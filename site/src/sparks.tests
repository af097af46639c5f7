import test_tabs { css }
import ./testing/fixtures { square_coil }
import ./testing/page { open_wired }

with test_tabs

test "the sparks and the signs of a win show only while the current is on" {
  tab = open_wired(:first_loop, square_coil)
  signs = css(".sparks, .coach.won, .coach button")
  expect tab.count(signs) == 0
  tab.click("Switch on")
  expect tab.count(signs) == 3
  tab.click("Switch off")
  expect tab.count(signs) == 0
}

test "the sparks follow the wire from terminal to terminal" {
  tab = open_wired(:open_dish, [(-300, -500), (160, 980)])
  expect tab.attribute(css(".sparks .moving"), "points") == "-160,706 -300,-360 160,706"
}
