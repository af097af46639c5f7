import test_tabs { css, open_blank_tab, open_tab }
import ./progress { Progress }
import ./testing/fixtures { square_coil }
import ./testing/page { drag_through, open_game, open_saved, open_second_tab, status, wire_used }

with test_tabs

test "a first visit opens on a live dish, and leads to the first puzzle" {
  tab = open_tab("/")
  expect tab.texts(css("h2")) == ["The Open Dish"] and tab.is_visible("Switch off")
  expect tab.count(css(".gauge")) == 0 and tab.count(css(".won")) == 0
  tab.click("Play First Loop")
  expect tab.texts(css("h2")) == ["First Loop"] and wire_used(tab) == "0.0 of 50 cm"
}

test "a win and its wire outlast a reload and a change of level" {
  tab = open_game()
  drag_through(tab, square_coil)
  expect tab.is_visible("1. First Loop, not solved")
  tab.click("Switch on")
  tab.click("Play Two Peaks")
  expect tab.is_disabled("Undo")
  tab.reload()
  expect wire_used(tab) == "0.0 of 68 cm"
  tab.click("1. First Loop, solved")
  expect wire_used(tab) == "33.6 of 50 cm" and tab.is_visible("Switch on")
  expect tab.texts(css(".spool small")) == ["★ for 33 cm or less", "Best: 33.6 cm"]
}

test "progress that the first version saved is still read" {
  tab = open_blank_tab()
  wires = `{"narrows":[{"x":-160,"y":0}]}`
  tab.store(
    :local,
    "progress",
    `{"level":"narrows","bests":{"narrows":4201},"wires":` + wires + "}",
  )
  tab.visit("/")
  expect wire_used(tab) == "9.8 of 55 cm"
  expect tab.is_visible("3. The Narrows, solved") and tab.is_visible("Best: 42.1 cm")
}

test "the gauges show the weakest bead and the roughest boat" {
  tab = open_saved(Progress(level: :two_peaks))
  drag_through(tab, [(-470, -150), (0, -230), (160, 980)])
  tab.click("Switch on")
  expect tab.texts(css(".tag"))
    == ["Bead: 6.5 / 16.0", "Bead: 0.5 / 16.0", "Boat: 1.1", "Boat: 10.0", "Boat: 0.5"]
  expect tab.texts(css(".gauge b")) == ["0.5 mT", "10.0 mT"]
  expect tab.is_visible("lifts above 16.0 mT")
  expect status(tab).starts_with("2 beads are still down, and 1 boat has tipped.")
}

test "two tabs don't erase each other's work" {
  set_time_limit(120s)
  first = open_game()
  second = open_second_tab()
  second.click("2. Two Peaks, not solved")
  drag_through(first, square_coil)
  first.click("Switch on")
  drag_through(second, [(-160, 0)])
  first.click("Play Two Peaks")
  second.click("1. First Loop, solved")
  expect wire_used(first) == "9.8 of 68 cm" and wire_used(second) == "33.6 of 50 cm"
}

test "the puzzles can be played through to the end" {
  set_time_limit(120s)
  var kept = Progress()
  for level in puzzles { kept.wires[level.name] = level.solution().points() }
  tab = open_saved(kept)
  for level in puzzles {
    tab.click("Play {level.title}")
    tab.click("Switch on")
  }

  expect tab.is_visible("You've solved all 10 puzzles, and earned 10 stars.")
}
