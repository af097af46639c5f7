// The row of levels, and the way on from one to the next.
import test_tabs { css, open_tab }
import ./progress { Progress }
import ./testing/page { open_saved, wire_used }

with test_tabs

test "a first visit opens on a live dish, and leads to the first puzzle" {
  tab = open_tab("/")
  expect tab.texts(css("h2")) == ["The Open Dish"] and tab.is_visible("Switch off")
  expect tab.count(css(".gauge")) == 0 and tab.count(css(".won")) == 0
  tab.click("Play First Loop")
  expect tab.texts(css("h2")) == ["First Loop"] and wire_used(tab) == "0.0 of 50 cm"
}

test "the puzzles can be played through to the end" {
  set_time_limit(120s)
  var kept = Progress()
  for level in puzzles { kept.wires[level.name] = level.solution().points() }
  tab = open_saved(kept)
  for level in puzzles {
    tab.click("Play {level.title}")
    tab.click("Switch on")
  }

  expect tab.is_visible("You've solved all 10 puzzles, and earned 10 stars.")
}
