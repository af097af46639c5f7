// The wire that set a best length is kept, and can be laid again.
import random
import test_tabs { BrowserTab }
import ./testing/fixtures { sized_coil, small_coil, square_coil }
import ./testing/page {
  drag_through, open_game, open_second_tab, open_text, open_wired, saved_points, status, wire_used,
}
import ./wire { Wire }

with test_tabs

fn win_and_clear(tab: BrowserTab, places: [(Int, Int)]) {
  if tab.is_enabled("Clear") { tab.click("Clear") }
  drag_through(tab, places)
  tab.click("Switch on")
  expect status(tab).starts_with("Solved!")
  tab.click("Clear")
}

test "the best wire outlasts Clear and a reload, and only a shorter win replaces it" {
  set_time_limit(120s)
  tab = open_game()
  other = open_second_tab()
  expect not tab.is_visible("Best wire")
  win_and_clear(tab, square_coil)
  tab.reload()
  tab.click("Best wire")
  expect wire_used(tab) == "33.6 of 50 cm"
  tab.click("Switch on")
  expect status(tab).starts_with("Solved!")
  tab.click("Undo")
  expect wire_used(tab) == "0.0 of 50 cm" and tab.is_disabled("Undo")

  win_and_clear(tab, small_coil)
  expect tab.is_visible("Best: 31.5 cm") and tab.is_visible("1. First Loop, solved with a star")
  win_and_clear(tab, square_coil)
  for player in [tab, other] {
    player.click("Best wire")
    expect wire_used(player) == "31.5 of 50 cm"
    player.click("Clear")
  }
}

test "an older save's best keeps its star, and has no wire until it's beaten" {
  set_time_limit(120s)
  tab = open_text(`{"level":"first_loop","wires":{},"bests":{"first_loop":3180}}`)
  for has_won in [false, true] {
    if has_won { win_and_clear(tab, square_coil) }
    expect tab.is_visible("Best: 31.8 cm") and tab.is_visible("1. First Loop, solved with a star")
    expect not tab.is_visible("Best wire")
  }

  win_and_clear(tab, small_coil)
  expect tab.is_visible("Best: 31.5 cm") and tab.is_visible("Best wire")
}

test "the best wire is laid with the current off, even over a live wire" {
  set_time_limit(120s)
  tab = open_wired(:first_loop, square_coil)
  tab.click("Switch on")
  if each(false, true) { drag_through(tab, [(100, 500), (300, 500)]) }
  tab.click("Best wire")
  expect wire_used(tab) == "33.6 of 50 cm" and tab.is_visible("Switch on")
}

test "a tab that slept through a shorter win neither replaces it nor lays an older wire" {
  set_time_limit(120s)
  winner = open_wired(:first_loop, small_coil)
  winner.click("Switch on")
  winner.click("Clear")
  sleeper = open_game(browser: "another")
  drag_through(sleeper, square_coil)
  sleeper.click("Switch on")
  sleeper.store(:local, "progress", winner.stored(:local, "progress"), is_heard: false)
  if each(false, true) { sleeper.click("Reverse") }
  sleeper.click("Best wire")
  expect wire_used(sleeper) == "31.5 of 50 cm" and sleeper.is_visible("Best: 31.5 cm")
}

test "whatever two tabs win or lose, the best wire is the first of the shortest wins" {
  set_time_limit(240s)
  tabs = [open_game(), open_second_tab()]
  var dice = random.new(1), wins = List<Wire>()

  // A coil of 30 is the shortest, but is too small to lift the bead.
  var halves: List<Int> = [100, 100, 100, 80, 80, 30, 30]
  dice.shuffle(edit halves)
  for round, half in [110] + halves {
    (actor, checker) = (tabs[dice.below(2)], tabs[dice.below(2)])
    drag_through(actor, sized_coil(half, corner: 50 * round))
    actor.press("s")
    expect status(actor).starts_with("Solved!") == (half > 30)
    if half > 30 {
      wins.push(Wire.through(saved_points(actor, :first_loop), 5000) else panic("it fits"))
    }

    actor.click("Clear")
    if dice.below(3) == 0 { checker.reload() }

    checker.press("b")
    best = wins.sorted_by(wire => wire.length)[0]
    expect saved_points(checker, :first_loop) == best.points()
    expect checker.is_visible("Best: {wire_used(checker).replace(" of 50", "")}")
    checker.click("Clear")
  }
}
