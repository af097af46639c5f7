// A wire that the player has made mustn't be lost.
import random
import test_tabs { BrowserTab, css }
import ./levels { Level }
import ./testing/fixtures { square_coil }
import ./testing/page {
  drag_through, heading, move_to, open_game, open_second_tab, open_text, open_wired, wire_used,
}

with test_tabs

test "a tab that was left open doesn't erase the wire that another has laid since" {
  set_time_limit(120s)
  first = open_game()
  second = open_second_tab()
  drag_through(first, square_coil)
  second.click("Reverse")
  first.reload()
  expect wire_used(first) == "33.6 of 50 cm"
}

test "another tab's change switches off, and can be undone" {
  set_time_limit(120s)
  first = open_wired(:first_loop, square_coil)
  second = open_second_tab()
  first.click("Switch on")
  drag_through(second, [(100, 500), (300, 500)])
  expect wire_used(first) != "33.6 of 50 cm" and first.is_visible("Switch on")
  first.click("Undo")
  expect wire_used(first) == "33.6 of 50 cm" and wire_used(second) == "33.6 of 50 cm"
}

test "a stroke goes on while another tab saves another level" {
  tab = open_game()
  move_to(tab, -160, 0)
  tab.pointer_down()
  tab.store(:local, "progress", `{"wires":{"narrows":[{"x":0,"y":0}]}}`)
  move_to(tab, 160, 0)
  tab.pointer_up()
  expect wire_used(tab) == "13.0 of 50 cm"
}

test "a tab that slept through another's save doesn't erase it" {
  set_time_limit(120s)
  tab = open_wired(each(Level.first_loop, Level.two_peaks), [])
  tab.store(:local, "progress", `{"wires":{"first_loop":[{"x":-160,"y":0}]}}`, is_heard: false)
  tab.click("1. First Loop, not solved")
  tab.click("Reverse")
  tab.reload()
  expect wire_used(tab) == "9.8 of 50 cm"
}

test "while storage is full, wires and wins last, and they're saved once there's room" {
  set_time_limit(120s)
  tab = open_game()
  tab.set_storage_full(true)
  drag_through(tab, square_coil)
  tab.click("Switch on")
  expect tab.is_visible("Your changes couldn't be saved on this device.")
  tab.click("Play Two Peaks")
  tab.set_storage_full(false)
  tab.click("1. First Loop, solved")
  tab.reload()
  expect wire_used(tab) == "33.6 of 50 cm" and tab.is_visible("Best: 33.6 cm")
}

test "a save that was left on an unknown level opens the open dish, and keeps the rest" {
  tab = open_text(
    `{"level":"gone","wires":{"first_loop":[{"x":-160,"y":0}]},"bests":{"first_loop":3180}}`
  )
  expect heading(tab) == "The Open Dish" and not tab.is_visible(unread_notice)
  tab.click("1. First Loop, solved with a star")
  expect wire_used(tab) == "9.8 of 50 cm"
}

const unread_notice = "Your saved progress couldn't be read, so the game has started afresh."

test "a save that can't be read is set aside, and the player is told" {
  tab = open_text(`{"level":`)
  expect heading(tab) == "The Open Dish" and tab.is_visible(unread_notice)
  tab.click("1. First Loop, not solved")
  expect tab.is_visible(unread_notice) and tab.stored(:local, "progress.unread") == `{"level":`
  tab.reload()
  expect heading(tab) == "First Loop" and not tab.is_visible(unread_notice)
}

test "a save that's spoiled while the page is open is set aside, and nothing is lost" {
  set_time_limit(120s)
  tab = open_wired(:first_loop, square_coil)
  tab.click("Switch on")
  tab.store(:local, "progress", "[]", is_heard: each(false, true))
  tab.click("Reel in")
  expect not tab.is_visible(unread_notice) and tab.stored(:local, "progress.unread") == "[]"
  tab.reload()
  expect wire_used(tab) == "31.6 of 50 cm" and tab.is_visible("Best wire")
}

type Step = lay | connect | reel_in | undo | redo | reverse | change_level | reload

fn take_step(tab: BrowserTab, step: Step, x: Int) {
  match step {
    :lay => drag_through(tab, [(x, 600)])
    :connect => tab.press("s")
    :reel_in => tab.press("backspace")
    :undo => tab.press("ctrl+z")
    :redo => tab.press("ctrl+shift+z")
    :reverse => tab.press("r")
    :change_level => {
      tab.click(css("nav button", text: if heading(tab) == "First Loop" { "2" } else { "1" }))
    }
    :reload => tab.reload()
  }
}

test "each level has one wire, whatever two tabs do in whatever order" {
  set_time_limit(240s)
  tabs = [open_game(), open_second_tab()]
  var latest = Map<Text, Text>(), dice = random.new(1)
  latest["First Loop"] = "0.0 of 50 cm"
  latest["Two Peaks"] = "0.0 of 68 cm"

  var steps = Step.all.flat_map(step => List.filled(4, step))
  dice.shuffle(edit steps)
  for step in steps {
    actor = tabs[dice.below(2)]
    take_step(actor, step, dice.below(800) - 400)
    if step is not (:reverse | :change_level | :reload) {
      latest[heading(actor)] = wire_used(actor)
    }

    for tab in tabs { expect latest.get(heading(tab)) == wire_used(tab) }
  }
}
