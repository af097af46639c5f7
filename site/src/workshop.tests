// How the draft starts out, and how it's judged.
import test_tabs { css }
import ./testing/fixtures { pond, square_coil }
import ./testing/page {
  drag_through, heading, open_draft, open_game, saved_progress, set_field, status, wire_used,
}

with test_tabs

test "the Workshop starts empty, keeps its wire, and has no hint or star" {
  set_time_limit(120s)
  tab = open_game()
  expect tab.is_visible("Hint")
  tab.click("The Workshop")
  expect heading(tab) == "My puzzle" and wire_used(tab) == "0.0 of 100 cm"
  expect tab.texts(css(".tag")) == ["Start here"]
  expect not tab.is_visible("Hint") and tab.count(css(".spool small")) == 0
  drag_through(tab, square_coil)
  tab.reload()
  expect heading(tab) == "My puzzle" and wire_used(tab) == "33.6 of 100 cm"
  tab.click("1. First Loop, not solved")
  expect wire_used(tab) == "0.0 of 50 cm"
}

test "a draft is judged as any puzzle is, and a win there sets no best" {
  tab = open_draft(pond(), square_coil)
  expect tab.texts(css(".tag")) == ["Bead: 22.8", "Boat: 0.3", "Boat: 0.3"]
  tab.click("Switch on")
  expect status(tab).starts_with("Solved!")
  expect saved_progress(tab).bests.is_empty() and not tab.is_visible("Best wire")
}

test "a new threshold switches off and is judged by, and Undo brings the old one back" {
  set_time_limit(120s)
  tab = open_draft(pond(), square_coil)
  tab.click("Switch on")
  set_field(tab, "Threshold (mT)", "22.8")
  expect tab.texts(css(".tag.bead")) == ["Bead: 22.8 / 22.8"]
  tab.click("Switch on")
  expect status(tab).starts_with("1 bead is still down.")
  set_field(tab, "Threshold (mT)", "22.7")
  tab.click("Switch on")
  expect status(tab).starts_with("Solved!")
  tab.click("Undo")
  tab.click("Undo")
  expect tab.value("Threshold (mT)") == "15.0" and tab.is_visible("lifts above 15.0 mT")
  expect wire_used(tab) == "33.6 of 50 cm" and tab.is_disabled("Undo")
}
