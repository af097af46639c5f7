// What outlasts a reload, and what comes of an older or a damaged save.
import test_tabs { css, open_blank_tab }
import ./testing/fixtures { square_coil }
import ./testing/links { pond_code }
import ./testing/page { drag_through, heading, open_game, open_text, open_wired, wire_used }

with test_tabs

const unread_notice = "Your saved progress couldn't be read, so the game has started afresh."

test "a win and its wire outlast a reload and a change of level" {
  tab = open_game()
  drag_through(tab, square_coil)
  expect tab.is_visible("1. First Loop, not solved")
  tab.click("Switch on")
  tab.click("Play Two Peaks")
  expect tab.is_disabled("Undo")
  tab.reload()
  expect wire_used(tab) == "0.0 of 68 cm"
  tab.click("1. First Loop, solved")
  expect wire_used(tab) == "33.6 of 50 cm" and tab.is_visible("Switch on")
  expect tab.texts(css(".spool small")) == ["★ for 33 cm or less", "Best: 33.6 cm"]
}

test "progress that the first version saved is still read" {
  tab = open_blank_tab()
  wires = `{"narrows":[{"x":-160,"y":0}]}`
  tab.store(
    :local,
    "progress",
    `{"level":"narrows","bests":{"narrows":4201},"wires":` + wires + "}",
  )
  tab.visit("/")
  expect wire_used(tab) == "9.8 of 55 cm"
  expect tab.is_visible("3. The Narrows, solved") and tab.is_visible("Best: 42.1 cm")
}

test "a save that was left on an unknown level opens the open dish, and keeps the rest" {
  tab = open_text(
    `{"level":"gone","wires":{"first_loop":[{"x":-160,"y":0}]},"bests":{"first_loop":3180}}`
  )
  expect heading(tab) == "The Open Dish" and not tab.is_visible(unread_notice)
  tab.click("1. First Loop, solved with a star")
  expect wire_used(tab) == "9.8 of 50 cm"
}

test "a save that can't be read is set aside, and the player is told" {
  tab = open_text(`{"level":`)
  expect heading(tab) == "The Open Dish" and tab.is_visible(unread_notice)
  tab.click("1. First Loop, not solved")
  expect tab.is_visible(unread_notice) and tab.stored(:local, "progress.unread") == `{"level":`
  tab.reload()
  expect heading(tab) == "First Loop" and not tab.is_visible(unread_notice)
}

test "a save that's spoiled while the page is open is set aside, and nothing is lost" {
  set_time_limit(120s)
  tab = open_wired(:first_loop, square_coil)
  tab.click("Switch on")
  tab.store(:local, "progress", "[]", is_heard: each(false, true))
  tab.click("Reel in")
  expect not tab.is_visible(unread_notice) and tab.stored(:local, "progress.unread") == "[]"
  tab.reload()
  expect wire_used(tab) == "31.6 of 50 cm" and tab.is_visible("Best wire")
}

test "a link doesn't hide that the save couldn't be read" {
  tab = open_blank_tab()
  tab.store(:local, "progress", "[")
  tab.visit("/#{pond_code()}")
  expect heading(tab) == "Pond" and tab.stored(:local, "progress.unread") == "["
  expect tab.is_visible(unread_notice)
}
