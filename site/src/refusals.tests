// When the reason for a refused edit goes. text_boxes.tests tries each way of leaving a box.
import test_tabs
import ./testing/fixtures { pond, square_coil }
import ./testing/page { drag_through, heading, open_draft, refusal, set_field, wire_used }

with test_tabs

const too_short = "This wire needs a spool of 34 cm, counting its way home."

test "a reason follows the player to another level, outlasts the hint, and goes at a change" {
  set_time_limit(120s)
  left_behind = "Your last edit in the Workshop wasn't made."
  tab = open_draft(pond(), square_coil)
  tab.type("Spool (cm)", "30")
  for button in ["1. First Loop, not solved", "Hint"] {
    tab.click(button)
    expect heading(tab) == "First Loop" and tab.is_visible(left_behind)
    expect refusal(tab) == too_short
  }

  tab.press("up")
  expect wire_used(tab) == "0.5 of 50 cm"
  expect not tab.is_visible(left_behind) and refusal(tab) == ""
}

test "a reason goes when a tool is chosen, and gives way to the next edit's answer" {
  set_time_limit(120s)
  tab = open_draft(pond(), square_coil)
  set_field(tab, "Spool (cm)", "30")
  expect refusal(tab) == too_short
  tab.click("Boats")
  expect refusal(tab) == ""
  drag_through(tab, [(0, -950)])
  expect refusal(tab) == "Beads and boats stand at most 9 cm from the middle."
  set_field(tab, "Threshold (mT)", "70")
  expect refusal(tab) == "The threshold is 6.0 to 60.0 mT, in tenths."
  set_field(tab, "Threshold (mT)", "22,7")
  expect tab.value("Threshold (mT)") == "22.7" and refusal(tab) == ""
}
