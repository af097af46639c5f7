// What a tab couldn't save is saved once there's room, beside whatever other tabs have saved.
import test_tabs { css, open_tab }
import ./helpers { code_of, drag_through, heading, open_wired, pond_sketch, square_coil, wire_used }

with test_tabs

const failure = "Your changes couldn't be saved on this device."

test "a tab whose save failed saves again, though another tab has saved since" {
  set_time_limit(120s)
  (first, second) = (open_wired(:first_loop, square_coil), open_tab("/"))
  second.set_frame_rate(5)
  first.set_storage_full(true)
  first.click("Switch on")
  expect first.is_visible(failure)
  first.set_storage_full(false)
  second.click("3. The Narrows, not solved")
  drag_through(second, [(-160, 0)])
  laid = wire_used(second)
  second.close()

  first.visit("/#{code_of(pond_sketch, square_coil)}")
  drag_through(first, square_coil)
  first.click("Switch on")
  first.reload()
  expect heading(first) == "Pond" and first.is_visible("Best: 33.6 cm")
  first.click("Shared puzzles")
  expect first.texts(css(".collection b")) == ["Pond"]
  first.click("Back to the dish")
  first.click("1. First Loop, solved")
  expect first.is_visible("Best: 33.6 cm") and first.is_visible("Best wire")
  first.click("3. The Narrows, not solved")
  expect wire_used(first) == laid and laid.starts_with("9.8 of")
}
