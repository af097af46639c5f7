// Tabs share each level's wire, and the draft. What a second tab does to a best wire, a copy or a
// shared puzzle is tested with those.
import random
import test_tabs { BrowserTab, css }
import ./levels { Level }
import ./testing/fixtures { pond, square_coil }
import ./testing/page {
  drag_through, heading, move_to, open_draft, open_game, open_second_tab, open_wired, saved_spots,
  set_field, wire_used,
}

with test_tabs

test "two tabs don't erase each other's work" {
  set_time_limit(120s)
  first = open_game()
  second = open_second_tab()
  second.click("2. Two Peaks, not solved")
  drag_through(first, square_coil)
  first.click("Switch on")
  drag_through(second, [(-160, 0)])
  first.click("Play Two Peaks")
  second.click("1. First Loop, solved")
  expect wire_used(first) == "9.8 of 68 cm" and wire_used(second) == "33.6 of 50 cm"
}

test "a tab that was left open doesn't erase the wire that another has laid since" {
  set_time_limit(120s)
  first = open_game()
  second = open_second_tab()
  drag_through(first, square_coil)
  second.click("Reverse")
  first.reload()
  expect wire_used(first) == "33.6 of 50 cm"
}

test "another tab's change switches off, and can be undone" {
  set_time_limit(120s)
  first = open_wired(:first_loop, square_coil)
  second = open_second_tab()
  first.click("Switch on")
  drag_through(second, [(100, 500), (300, 500)])
  expect wire_used(first) != "33.6 of 50 cm" and first.is_visible("Switch on")
  first.click("Undo")
  expect wire_used(first) == "33.6 of 50 cm" and wire_used(second) == "33.6 of 50 cm"
}

test "a stroke goes on while another tab saves another level" {
  tab = open_game()
  move_to(tab, -160, 0)
  tab.pointer_down()
  tab.store(:local, "progress", `{"wires":{"narrows":[{"x":0,"y":0}]}}`)
  move_to(tab, 160, 0)
  tab.pointer_up()
  expect wire_used(tab) == "13.0 of 50 cm"
}

test "a tab that slept through another's save doesn't erase it" {
  set_time_limit(120s)
  tab = open_wired(each(Level.first_loop, Level.two_peaks), [])
  tab.store(:local, "progress", `{"wires":{"first_loop":[{"x":-160,"y":0}]}}`, is_heard: false)
  tab.click("1. First Loop, not solved")
  tab.click("Reverse")
  tab.reload()
  expect wire_used(tab) == "9.8 of 50 cm"
}

type Step = lay | connect | reel_in | undo | redo | reverse | change_level | reload

fn take_step(tab: BrowserTab, step: Step, x: Int) {
  match step {
    :lay => drag_through(tab, [(x, 600)])
    :connect => tab.press("s")
    :reel_in => tab.press("backspace")
    :undo => tab.press("ctrl+z")
    :redo => tab.press("ctrl+shift+z")
    :reverse => tab.press("r")
    :change_level => {
      tab.click(css("nav button", text: if heading(tab) == "First Loop" { "2" } else { "1" }))
    }
    :reload => tab.reload()
  }
}

test "each level has one wire, whatever two tabs do in whatever order" {
  set_time_limit(240s)
  tabs = [open_game(), open_second_tab()]
  var latest = Map<Text, Text>(), dice = random.new(1)
  latest["First Loop"] = "0.0 of 50 cm"
  latest["Two Peaks"] = "0.0 of 68 cm"

  var steps = Step.all.flat_map(step => List.filled(4, step))
  dice.shuffle(edit steps)
  for step in steps {
    actor = tabs[dice.below(2)]
    take_step(actor, step, dice.below(800) - 400)
    if step is not (:reverse | :change_level | :reload) {
      latest[heading(actor)] = wire_used(actor)
    }

    for tab in tabs { expect latest.get(heading(tab)) == wire_used(tab) }
  }
}

test "two tabs share the draft, and either can undo the other's edit" {
  set_time_limit(120s)
  first = open_draft(pond(), square_coil)
  second = open_second_tab()
  first.click("Switch on")
  set_field(second, "Spool (cm)", "40")
  set_field(second, "Title", "Lake")
  expect heading(first) == "Lake" and wire_used(first) == "33.6 of 40 cm"
  expect first.is_visible("Switch on")
  first.click("Undo")
  expect heading(second) == "Pond" and wire_used(second) == "33.6 of 40 cm"
}

test "a tab that slept through another's edit doesn't erase it" {
  set_time_limit(120s)
  (editor, sleeper) = (open_draft(pond(), square_coil), open_draft(pond(), [], browser: "another"))
  set_field(editor, "Title", "Lake")
  sleeper.store(:local, "progress", editor.stored(:local, "progress"), is_heard: false)
  set_field(sleeper, "Spool (cm)", "40")
  sleeper.reload()
  expect heading(sleeper) == "Lake" and wire_used(sleeper) == "33.6 of 40 cm"
}

test "a drag keeps hold of its own boat while another tab removes the one before it" {
  set_time_limit(120s)
  first = open_draft(pond(), square_coil)
  second = open_second_tab()
  first.click("Boats")
  move_to(first, -600, -340)
  first.pointer_down()
  move_to(first, -500, 300)
  second.click("Boats")
  drag_through(second, [(600, -340)])
  second.click("Remove")
  first.pointer_up()
  expect saved_spots(second) == [(0, -80), (-500, 300)] and second.count(css(".tag.boat")) == 1
}
