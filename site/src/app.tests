import test_tabs { css, wait }
import ./testing/fixtures { square_coil }
import ./testing/links { pond_code }
import ./testing/page { brightness_across, canvas, color_at, drag_through, open_game }

with test_tabs

test "spikes rise when it's on, are the same when it's reversed, and sink when it's off" {
  tab = open_game()
  drag_through(tab, square_coil)
  wait(1s)

  // This line crosses both strands, clear of the glow of the bead, and ends on calm liquid.
  calm = brightness_across(tab, 100)
  tab.click("Switch on")
  wait(2s)
  bristling = brightness_across(tab, 100)
  expect calm.all(light => light > 20) and bristling.any(light => light < 10)
  expect bristling.first() == calm.first() and bristling.last() == calm.last()

  expect color_at(tab, -188, 980).r > 200 and color_at(tab, 188, 980).r < 100
  tab.click("Reverse")
  wait(2s)
  expect color_at(tab, -188, 980).r < 100 and color_at(tab, 188, 980).r > 200
  expect brightness_across(tab, 100) == bristling

  tab.click("Switch off")
  wait(2s)
  expect brightness_across(tab, 100) == calm
}

test "the page fits a phone, a tablet and a laptop" {
  tab = open_game()
  for width in [320, 390, 820, 900, 1280] {
    tab.resize(width, 800)
    expect not tab.overflows_horizontally(css("html"))
  }
}

test "nothing breaks under random use" {
  set_time_limit(120s)
  tab = open_game()
  if each(false, true) {
    tab.visit("/#{pond_code()}")
    tab.click("Copy to Workshop")
  }

  tab.run_random_steps(40)
  expect tab.count(canvas) == 1
}
