// The Workshop's text boxes. However one is left, its edit is made or refused before anything else.
import test_tabs { BrowserTab }
import ./design { Sketch }
import ./testing/fixtures { design_of, pond, pond_sketch, square_coil }
import ./testing/links { pond_code }
import ./testing/page {
  drag_through, heading, hold_through, let_go, open_draft, refusal, saved_progress, set_field,
  status, wire_used,
}

with test_tabs

pub fn press(tab: BrowserTab, button: Str, by_finger: Bool) {
  if by_finger { tab.tap(button) } else { tab.click(button) }
}

test "a field that breaks a limit is put back with a reason, and leaves nothing to undo" {
  set_time_limit(120s)
  tab = open_draft(pond(), square_coil)
  tab.click("Switch on")
  saved = tab.stored(:local, "progress")
  attempts: List<(Text, List<Text>, Text)> = [
    (
      "Threshold (mT)",
      ["5.9", "60.1", "15.05", "", "low"],
      "The threshold is 6.0 to 60.0 mT, in tenths.",
    ),
    ("Title", ["", "  ", "W".repeat(41)], "A title has 1 to 40 characters."),
    (
      "Spool (cm)",
      ["9", "201", "50.5", "9".repeat(30)],
      "The spool is 10 to 200 whole centimeters.",
    ),
    ("Spool (cm)", ["33"], "This wire needs a spool of 34 cm, counting its way home."),
  ]
  for (field, entries, reason) in attempts {
    before = tab.value(field)
    for entry in entries {
      set_field(tab, field, entry)
      expect refusal(tab) == reason and tab.value(field) == before
    }
  }

  expect tab.is_disabled("Undo") and status(tab).starts_with("Solved!")
  expect tab.stored(:local, "progress") == saved
  set_field(tab, "Spool (cm)", "34")
  expect wire_used(tab) == "33.6 of 34 cm" and refusal(tab) == ""
}

test "keys that are pressed in a field are no shortcuts" {
  tab = open_draft(pond(), [(-160, 0)])
  tab.click("Reel in")
  for key in ["s", "r", "up", "backspace", "ctrl+z"] { tab.press_in("Title", key) }
  expect wire_used(tab) == "7.8 of 50 cm" and tab.is_visible("Connect the wire")
}

test "a finger's drag lays its wire from the spool that has just been typed" {
  set_time_limit(120s)
  tab = open_draft(design_of(Sketch { ..pond_sketch, spool_cm: 30 }), [])
  tab.resize(390, 800)
  tab.tap("Spool (cm)")
  tab.type("Spool (cm)", "100")
  drag_through(tab, square_coil, by_finger: true)
  expect wire_used(tab) == "33.6 of 100 cm"
  tab.tap("Undo")
  expect wire_used(tab) == "0.0 of 100 cm"
  tab.tap("Undo")
  expect wire_used(tab) == "0.0 of 30 cm" and tab.value("Spool (cm)") == "30"
}

test "a press on Switch off leaves the current off, though the edit before it has switched off" {
  set_time_limit(120s)
  tab = open_draft(pond(), square_coil)
  tab.click("Switch on")
  tab.type("Title", "Lake")
  press(tab, "Switch off", each(false, true))
  expect heading(tab) == "Lake" and tab.is_visible("Switch on")
  tab.press_in("Switch on", "enter")
  expect tab.is_visible("Switch off")
}

test "a button is pressed even if the edit before it moves it" {
  set_time_limit(120s)
  tab = open_draft(pond(), square_coil)
  before = tab.bounding_box("Reel in")
  tab.type("Title", "A title so long that it takes more lines")
  press(tab, "Reel in", each(false, true))
  expect tab.bounding_box("Reel in").y > before.y + before.height / 2.0
  expect wire_used(tab) == "31.6 of 50 cm" and tab.is_focused("Reel in")
  tab.click("Undo")
  expect heading(tab).starts_with("A title") and wire_used(tab) == "33.6 of 50 cm"
}

pub type Exit = enter | tab | button | tool | level | link | other_field | pull | carry | misplace

// If the way out is a drag, this calls `midway` while it's still in the hand.
pub fn take_exit(tab: BrowserTab, exit: Exit, by_finger: Bool, midway: fn()) {
  match exit {
    :enter | :tab => tab.press(exit.name)
    :button => press(tab, "Reel in", by_finger)
    :tool => press(tab, "Beads", by_finger)
    :level => press(tab, "1. First Loop, not solved", by_finger)
    :link => tab.visit("/#{pond_code()}")
    :other_field => press(tab, "Title", by_finger)
    :pull => hold_through(tab, [(100, 500), (200, 500)], by_finger: by_finger)
    :carry => hold_through(tab, [(600, -340), (600, 0)], by_finger: by_finger)
    :misplace => hold_through(tab, [(600, -340), (100, -80)], by_finger: by_finger)
  }

  if exit is :pull | :carry | :misplace {
    midway()
    let_go(tab, by_finger: by_finger)
  }
}

// Types a spool for Pond, with the tool that this way out needs.
pub fn start_over(tab: BrowserTab, fresh: Text?, exit: Exit, spool: Str) {
  tab.store(:local, "progress", fresh, is_heard: false)
  tab.reload()
  if exit is :carry | :misplace { tab.press("p") }
  tab.type("Spool (cm)", spool)
}

test "however a field is left, its edit is made first" {
  set_time_limit(240s)
  by_finger = each(false, true)
  tab = open_draft(pond(), square_coil)
  tab.set_frame_rate(1)
  fresh = tab.stored(:local, "progress")
  for exit in Exit.all {
    start_over(tab, fresh, exit, "40")
    take_exit(tab, exit, by_finger, () => { expect wire_used(tab).ends_with("of 40 cm") })
    if exit is :button | :pull | :carry { tab.press("ctrl+z") }
    kept = saved_progress(tab)
    expect (exit, kept.draft().sketch()) == (exit, Sketch { ..pond_sketch, spool_cm: 40 })
    expect kept.wire_for(:workshop(kept.draft())).length == 3360
  }
}
