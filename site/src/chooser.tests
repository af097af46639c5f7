import test_tabs { css, open_tab }
import ./progress { Progress }
import ./testing/page { drag_through, open_saved, status, wire_used }

with test_tabs

test "a first visit opens on a live dish, and leads to the first puzzle" {
  tab = open_tab("/")
  expect tab.texts(css("h2")) == ["The Open Dish"] and tab.is_visible("Switch off")
  expect tab.count(css(".gauge")) == 0 and tab.count(css(".won")) == 0
  tab.click("Play First Loop")
  expect tab.texts(css("h2")) == ["First Loop"] and wire_used(tab) == "0.0 of 50 cm"
}

test "the gauges show the weakest bead and the roughest boat" {
  tab = open_saved(Progress(level: :two_peaks))
  drag_through(tab, [(-470, -150), (0, -230), (160, 980)])
  tab.click("Switch on")
  expect tab.texts(css(".tag"))
    == ["Bead: 6.5 / 16.0", "Bead: 0.5 / 16.0", "Boat: 1.1", "Boat: 10.0", "Boat: 0.5"]
  expect tab.texts(css(".gauge b")) == ["0.5 mT", "10.0 mT"]
  expect tab.is_visible("lifts above 16.0 mT")
  expect status(tab).starts_with("2 beads are still down, and 1 boat has tipped.")
}

test "the puzzles can be played through to the end" {
  set_time_limit(120s)
  var kept = Progress()
  for level in puzzles { kept.wires[level.name] = level.solution().points() }
  tab = open_saved(kept)
  for level in puzzles {
    tab.click("Play {level.title}")
    tab.click("Switch on")
  }

  expect tab.is_visible("You've solved all 10 puzzles, and earned 10 stars.")
}
