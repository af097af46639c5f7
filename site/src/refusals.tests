// When the reason for a refused edit goes.
import test_tabs { wait }
import ./testing/fixtures { pond, square_coil }
import ./testing/page { drag_through, heading, open_draft, refusal, set_field, wire_used }
import ./text_boxes { Exit, press, start_over, take_exit }

with test_tabs

const too_short = "This wire needs a spool of 34 cm, counting its way home."

test "a reason follows the player to another level, outlasts the hint, and goes at a change" {
  set_time_limit(120s)
  left_behind = "Your last edit in the Workshop wasn't made."
  tab = open_draft(pond(), square_coil)
  tab.type("Spool (cm)", "30")
  for button in ["1. First Loop, not solved", "Hint"] {
    tab.click(button)
    expect heading(tab) == "First Loop" and tab.is_visible(left_behind)
    expect refusal(tab) == too_short
  }

  tab.press("up")
  expect wire_used(tab) == "0.5 of 50 cm"
  expect not tab.is_visible(left_behind) and refusal(tab) == ""
}

test "a reason goes when a tool is chosen, and gives way to the next edit's answer" {
  set_time_limit(120s)
  tab = open_draft(pond(), square_coil)
  set_field(tab, "Spool (cm)", "30")
  expect refusal(tab) == too_short
  tab.click("Boats")
  expect refusal(tab) == ""
  drag_through(tab, [(0, -950)])
  expect refusal(tab) == "Beads and boats stand at most 9 cm from the middle."
  set_field(tab, "Threshold (mT)", "70")
  expect refusal(tab) == "The threshold is 6.0 to 60.0 mT, in tenths."
  set_field(tab, "Threshold (mT)", "22,7")
  expect tab.value("Threshold (mT)") == "22.7" and refusal(tab) == ""
}

test "a refusal's reason outlasts the press on the switch that left its field" {
  set_time_limit(120s)
  by_finger = each(false, true)
  tab = open_draft(pond(), square_coil)
  attempts: List<(Text, Text, Text)> = [
    ("Spool (cm)", "30", too_short),
    ("Threshold (mT)", "22.75", "The threshold is 6.0 to 60.0 mT, in tenths."),
    ("Title", "W".repeat(42), "A title has 1 to 40 characters."),
  ]
  for (field, entry, reason) in attempts {
    before = tab.value(field)
    tab.type(field, entry)
    press(tab, "Switch on", by_finger)
    wait(5s)
    expect tab.is_visible("Switch off") and tab.value(field) == before and refusal(tab) == reason
    press(tab, "Reel in", by_finger)
    expect refusal(tab) == ""
    tab.click("Undo")
  }
}

test "however a field is left, its refusal's reason stays until the next change after that" {
  set_time_limit(240s)
  by_finger = each(false, true)
  tab = open_draft(pond(), square_coil)
  tab.set_frame_rate(1)
  fresh = tab.stored(:local, "progress")
  for i, exit in Exit.all {
    start_over(tab, fresh, exit, "30")
    take_exit(tab, exit, by_finger, () => { expect tab.is_visible(too_short) })
    expect (exit, tab.is_visible(too_short)) == (exit, true)
    expect tab.is_visible("Beads and boats stand at least 1.4 cm apart.") == (exit == :misplace)

    match (i + if by_finger { 1 } else { 0 }) % 3 {
      0 => drag_through(tab, [(100, 500), (200, 500)], by_finger: by_finger)
      1 => press(tab, "Reverse", by_finger)
      else => tab.press_in("Reverse", "r")
    }

    expect (exit, refusal(tab)) == (exit, "")
  }
}
