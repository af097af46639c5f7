import test_tabs { css }
import ./levels { Level }
import ./progress { Progress }
import ./testing/fixtures { pond, square_coil, wire_of }
import ./testing/page {
  drag_through, heading, open_draft, open_game, open_saved, open_second_tab, refusal,
  saved_progress, set_field, status, wire_used,
}

with test_tabs

test "the Workshop starts empty, keeps its wire, and has no hint or star" {
  set_time_limit(120s)
  tab = open_game()
  expect tab.is_visible("Hint")
  tab.click("The Workshop")
  expect heading(tab) == "My puzzle" and wire_used(tab) == "0.0 of 100 cm"
  expect tab.texts(css(".tag")) == ["Start here"]
  expect not tab.is_visible("Hint") and tab.count(css(".spool small")) == 0
  drag_through(tab, square_coil)
  tab.reload()
  expect heading(tab) == "My puzzle" and wire_used(tab) == "33.6 of 100 cm"
  tab.click("1. First Loop, not solved")
  expect wire_used(tab) == "0.0 of 50 cm"
}

test "a draft is judged as any puzzle is, and a win there sets no best" {
  tab = open_draft(pond(), square_coil)
  expect tab.texts(css(".tag")) == ["Bead: 22.8", "Boat: 0.3", "Boat: 0.3"]
  tab.click("Switch on")
  expect status(tab).starts_with("Solved!")
  expect saved_progress(tab).bests.is_empty() and not tab.is_visible("Best wire")
}

test "a new threshold switches off and is judged by, and Undo brings the old one back" {
  set_time_limit(120s)
  tab = open_draft(pond(), square_coil)
  tab.click("Switch on")
  set_field(tab, "Threshold (mT)", "22.8")
  expect tab.texts(css(".tag.bead")) == ["Bead: 22.8 / 22.8"]
  tab.click("Switch on")
  expect status(tab).starts_with("1 bead is still down.")
  set_field(tab, "Threshold (mT)", "22.7")
  tab.click("Switch on")
  expect status(tab).starts_with("Solved!")
  tab.click("Undo")
  tab.click("Undo")
  expect tab.value("Threshold (mT)") == "15.0" and tab.is_visible("lifts above 15.0 mT")
  expect wire_used(tab) == "33.6 of 50 cm" and tab.is_disabled("Undo")
}

test "a field that breaks a limit is put back with a reason, and leaves nothing to undo" {
  set_time_limit(120s)
  tab = open_draft(pond(), square_coil)
  tab.click("Switch on")
  saved = tab.stored(:local, "progress")
  attempts: List<(Text, List<Text>, Text)> = [
    (
      "Threshold (mT)",
      ["5.9", "60.1", "15.05", "", "low"],
      "The threshold is 6.0 to 60.0 mT, in tenths.",
    ),
    ("Title", ["", "  ", "W".repeat(41)], "A title has 1 to 40 characters."),
    (
      "Spool (cm)",
      ["9", "201", "50.5", "9".repeat(30)],
      "The spool is 10 to 200 whole centimeters.",
    ),
    ("Spool (cm)", ["33"], "This wire needs a spool of 34 cm, counting its way home."),
  ]
  for (field, entries, reason) in attempts {
    before = tab.value(field)
    for entry in entries {
      set_field(tab, field, entry)
      expect refusal(tab) == reason and tab.value(field) == before
    }
  }

  expect tab.is_disabled("Undo") and status(tab).starts_with("Solved!")
  expect tab.stored(:local, "progress") == saved
  set_field(tab, "Spool (cm)", "34")
  expect wire_used(tab) == "33.6 of 34 cm" and refusal(tab) == ""
}

test "keys that are pressed in a field are no shortcuts" {
  tab = open_draft(pond(), [(-160, 0)])
  tab.click("Reel in")
  for key in ["s", "r", "up", "backspace", "ctrl+z"] { tab.press_in("Title", key) }
  expect wire_used(tab) == "7.8 of 50 cm" and tab.is_visible("Connect the wire")
}

test "two tabs share the draft, and either can undo the other's edit" {
  set_time_limit(120s)
  first = open_draft(pond(), square_coil)
  second = open_second_tab()
  first.click("Switch on")
  set_field(second, "Spool (cm)", "40")
  set_field(second, "Title", "Lake")
  expect heading(first) == "Lake" and wire_used(first) == "33.6 of 40 cm"
  expect first.is_visible("Switch on")
  first.click("Undo")
  expect heading(second) == "Pond" and wire_used(second) == "33.6 of 40 cm"
}

test "a tab that slept through another's edit doesn't erase it" {
  set_time_limit(120s)
  (editor, sleeper) = (open_draft(pond(), square_coil), open_draft(pond(), [], browser: "another"))
  set_field(editor, "Title", "Lake")
  sleeper.store(:local, "progress", editor.stored(:local, "progress"), is_heard: false)
  set_field(sleeper, "Spool (cm)", "40")
  sleeper.reload()
  expect heading(sleeper) == "Lake" and wire_used(sleeper) == "33.6 of 40 cm"
}

test "Copy to Workshop replaces the draft as one step, and leaves the puzzle as it was" {
  set_time_limit(120s)
  var kept = Progress()
  kept.record(:workshop(pond()), wire_of(square_coil, pond()), false)
  kept.record(:built_in(:regatta), Level.regatta.solution(), false)
  tab = open_saved(kept)
  tab.click("Switch on")
  before = saved_progress(tab)
  length = wire_used(tab)
  tab.click("Copy to Workshop")
  tab.click("Replace it")
  expect heading(tab) == "Regatta" and tab.attribute("The Workshop", "aria-current") == "true"
  expect tab.count(css(".tag.bead")) == 4 and tab.count(css(".tag.boat")) == 6
  expect tab.value("Threshold (mT)") == "18.0" and tab.value("Spool (cm)") == "120"
  expect wire_used(tab) == length and tab.is_visible("Switch on")
  expect saved_progress(tab).draft().title == "Regatta" and not tab.is_visible("Copy to Workshop")

  tab.click("Undo")
  expect heading(tab) == "Pond" and wire_used(tab) == "33.6 of 50 cm" and tab.is_disabled("Undo")
  tab.click("10. Regatta, solved with a star")
  expect saved_progress(tab) == before
  tab.click("The Open Dish")
  expect not tab.is_visible("Copy to Workshop")
}

test "How to play explains the Workshop, its keys, sharing and the collection" {
  tab = open_game()
  tab.click("How to play")
  for words in [
    "up to 6 beads and 8 boats",
    "Add a bead or boat",
    "Solve it to share it.",
    "follows your wire to within a millimeter",
    "don't count toward the ten",
  ] {
    expect tab.has_text(css("dialog"), words)
  }
}
