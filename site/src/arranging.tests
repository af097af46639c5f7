// Beads and boats are placed, moved and removed in the Workshop.
import test_tabs { css, wait }
import ./dish { Point }
import ./testing/fixtures { pond, square_coil }
import ./testing/page {
  color_at, drag_through, is_gold, move_to, open_draft, open_game, refusal, saved_progress,
  saved_spots, status, wire_used,
}

with test_tabs

test "a press moves the wire or the beads and boats, as the tool that's shown says" {
  set_time_limit(120s)
  tab = open_game()
  tab.click("The Workshop")
  expect tab.texts(css(".picker [aria-pressed=true]")) == ["Wire"]
  tab.click("Beads")
  expect not tab.is_visible("Start here")
  drag_through(tab, [(0, -80)])
  tab.click("Boats")
  expect tab.attribute("Boats", "aria-pressed") == "true"
    and tab.attribute("Wire", "aria-pressed") == "false"
  drag_through(tab, [(300, 0), (600, -340)])
  expect saved_spots(tab) == [(0, -80), (600, -340)] and wire_used(tab) == "0.0 of 100 cm"

  tab.click("Wire")
  drag_through(tab, square_coil)
  expect tab.texts(css(".tag")) == ["Bead: 22.8", "Boat: 0.3"]
  tab.click("Undo")
  tab.click("Undo")
  expect saved_spots(tab) == [(0, -80)] and wire_used(tab) == "0.0 of 100 cm"
}

test "the readings follow a boat as it's dragged, and the move is one step" {
  set_time_limit(120s)
  tab = open_draft(pond(), square_coil)
  tab.click("Switch on")
  tab.click("Boats")
  move_to(tab, 610, -350)
  tab.pointer_down()
  move_to(tab, 300, 0)
  move_to(tab, 10, 390)
  expect tab.texts(css(".tag.boat")) == ["Boat: 9.7", "Boat: 0.3"] and tab.is_visible("Switch on")
  tab.pointer_up()
  tab.click("Switch on")
  expect status(tab).starts_with("1 boat has tipped.") and saved_spots(tab)[1] == (0, 400)
  tab.click("Undo")
  expect saved_progress(tab).draft() == pond() and tab.is_disabled("Undo")
}

test "a place that breaks a limit is refused with a reason, and changes nothing" {
  set_time_limit(120s)
  tab = open_draft(pond(), square_coil)
  tab.click("Switch on")
  tab.click("Beads")
  drag_through(tab, [(0, -901)])
  expect refusal(tab) == "Beads and boats stand at most 9 cm from the middle."
  tab.click("Boats")
  drag_through(
    tab,
    if each(false, true) { [(139, -80)].list() } else { [(600, -340), (139, -80)].list() },
  )
  expect refusal(tab) == "Beads and boats stand at least 1.4 cm apart."
  expect tab.is_disabled("Undo") and status(tab).starts_with("Solved!")
  expect saved_progress(tab).draft() == pond()

  drag_through(tab, [(140, -80)])
  tab.click("Beads")
  drag_through(tab, [(0, -900)])
  expect saved_spots(tab) == [(0, -80), (0, -900), (600, -340), (-600, -340), (140, -80)]
  expect refusal(tab) == ""
}

test "a seventh bead and a ninth boat are refused, and leave nothing to undo" {
  set_time_limit(120s)
  var full = pond()
  for i in 0..5 {
    full = full.after(:add(:bead, Point(150 * i - 300, 200))).checked()
  }

  for i in 0..6 {
    full = full.after(:add(:boat, Point(150 * i - 400, 500))).checked()
  }

  tab = open_draft(full, [])
  for (tool, reason) in [("Beads", "at most 6 beads."), ("Boats", "at most 8 boats.")] {
    tab.click(tool)
    drag_through(tab, [(0, -700)])
    expect refusal(tab) == "A puzzle has {reason}" and tab.is_disabled("Undo")
  }

  expect tab.count(css(".tag.bead")) == 6 and tab.count(css(".tag.boat")) == 8
}

test "a shaky tap only chooses a bead, even a lifted one, and Remove then takes it" {
  set_time_limit(120s)
  tab = open_draft(pond(), square_coil)
  tab.click("Switch on")
  tab.click("Boats")
  wait(2s)
  expect tab.is_disabled("Remove") and is_gold(tab, 0, -365)
  y = each(-80, -365)
  drag_through(tab, [(0, y), (10, y + 10)])
  expect status(tab).starts_with("Solved!") and tab.is_disabled("Undo")
  tab.click("Remove")
  expect saved_spots(tab) == [(600, -340), (-600, -340)] and tab.is_disabled("Remove")
}

test "a ring marks the chosen boat, and turns red where it can't be put down" {
  set_time_limit(120s)
  tab = open_draft(pond(), [])
  tab.click("Boats")
  move_to(tab, 600, -340)
  tab.pointer_down()
  wait(400ms)
  expect color_at(tab, 708, -340).b > 240 and color_at(tab, -708, -340).b < 120
  move_to(tab, 100, -80)
  wait(400ms)
  ring = color_at(tab, 208, -80)
  expect ring.r > 240 and ring.b < 120 and refusal(tab) != ""
}

test "the keys add, choose, move and remove beads and boats, and leave the wire alone" {
  set_time_limit(120s)
  tab = open_draft(pond(), [(-160, 0)])
  for key in ["g", "a", "right", "shift+down", "p", "a", "left"] { tab.press(key) }
  expect saved_spots(tab) == [(0, -80), (-150, 10), (600, -340), (-600, -340), (150, 0)]

  tab.press("left")
  expect refusal(tab) == "Beads and boats stand at least 1.4 cm apart."

  // The choice comes round to the first bead, and goes when that's removed.
  for key in ["n", each("backspace", "delete"), "up", "backspace"] { tab.press(key) }
  expect saved_spots(tab) == [(-150, 10), (600, -340), (-600, -340), (150, 0)]
  expect wire_used(tab) == "9.8 of 50 cm"
  for key in ["w", "a", "up"] { tab.press(key) }
  expect wire_used(tab) == "10.3 of 50 cm" and saved_spots(tab).size == 4
}

test "the Workshop's keys do nothing in a puzzle, and its tool is put away on leaving" {
  tab = open_draft(pond(), [])
  tab.press("g")
  tab.click("1. First Loop, not solved")
  for key in ["g", "a", "up"] { tab.press(key) }
  expect wire_used(tab) == "0.5 of 50 cm" and tab.count(css(".tag.bead")) == 1
}
