import test_tabs { css }
import ./testing/fixtures { pond, square_coil }
import ./testing/page {
  drag_through, heading, open_draft, open_game, refusal, saved_progress, set_field, status,
  wire_used,
}

with test_tabs

test "the Workshop starts empty, keeps its wire, and has no hint or star" {
  set_time_limit(120s)
  tab = open_game()
  expect tab.is_visible("Hint")
  tab.click("The Workshop")
  expect heading(tab) == "My puzzle" and wire_used(tab) == "0.0 of 100 cm"
  expect tab.texts(css(".tag")) == ["Start here"]
  expect not tab.is_visible("Hint") and tab.count(css(".spool small")) == 0
  drag_through(tab, square_coil)
  tab.reload()
  expect heading(tab) == "My puzzle" and wire_used(tab) == "33.6 of 100 cm"
  tab.click("1. First Loop, not solved")
  expect wire_used(tab) == "0.0 of 50 cm"
}

test "a draft is judged as any puzzle is, and a win there sets no best" {
  tab = open_draft(pond(), square_coil)
  expect tab.texts(css(".tag")) == ["Bead: 22.8", "Boat: 0.3", "Boat: 0.3"]
  tab.click("Switch on")
  expect status(tab).starts_with("Solved!")
  expect saved_progress(tab).bests.is_empty() and not tab.is_visible("Best wire")
}

test "a new threshold switches off and is judged by, and Undo brings the old one back" {
  set_time_limit(120s)
  tab = open_draft(pond(), square_coil)
  tab.click("Switch on")
  set_field(tab, "Threshold (mT)", "22.8")
  expect tab.texts(css(".tag.bead")) == ["Bead: 22.8 / 22.8"]
  tab.click("Switch on")
  expect status(tab).starts_with("1 bead is still down.")
  set_field(tab, "Threshold (mT)", "22.7")
  tab.click("Switch on")
  expect status(tab).starts_with("Solved!")
  tab.click("Undo")
  tab.click("Undo")
  expect tab.value("Threshold (mT)") == "15.0" and tab.is_visible("lifts above 15.0 mT")
  expect wire_used(tab) == "33.6 of 50 cm" and tab.is_disabled("Undo")
}

test "a field that breaks a limit is put back with a reason, and leaves nothing to undo" {
  set_time_limit(120s)
  tab = open_draft(pond(), square_coil)
  tab.click("Switch on")
  saved = tab.stored(:local, "progress")
  attempts: List<(Text, List<Text>, Text)> = [
    (
      "Threshold (mT)",
      ["5.9", "60.1", "15.05", "", "low"],
      "The threshold is 6.0 to 60.0 mT, in tenths.",
    ),
    ("Title", ["", "  ", "W".repeat(41)], "A title has 1 to 40 characters."),
    (
      "Spool (cm)",
      ["9", "201", "50.5", "9".repeat(30)],
      "The spool is 10 to 200 whole centimeters.",
    ),
    ("Spool (cm)", ["33"], "This wire needs a spool of 34 cm, counting its way home."),
  ]
  for (field, entries, reason) in attempts {
    before = tab.value(field)
    for entry in entries {
      set_field(tab, field, entry)
      expect refusal(tab) == reason and tab.value(field) == before
    }
  }

  expect tab.is_disabled("Undo") and status(tab).starts_with("Solved!")
  expect tab.stored(:local, "progress") == saved
  set_field(tab, "Spool (cm)", "34")
  expect wire_used(tab) == "33.6 of 34 cm" and refusal(tab) == ""
}

test "keys that are pressed in a field are no shortcuts" {
  tab = open_draft(pond(), [(-160, 0)])
  tab.click("Reel in")
  for key in ["s", "r", "up", "backspace", "ctrl+z"] { tab.press_in("Title", key) }
  expect wire_used(tab) == "7.8 of 50 cm" and tab.is_visible("Connect the wire")
}

test "How to play explains the Workshop, its keys, sharing and the collection" {
  tab = open_game()
  tab.click("How to play")
  for words in [
    "up to 6 beads and 8 boats",
    "Add a bead or boat",
    "Solve it to share it.",
    "follows your wire to within a millimeter",
    "don't count toward the ten",
  ] {
    expect tab.has_text(css("dialog"), words)
  }
}
