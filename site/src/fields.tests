// However a field is left, its edit is made or refused before anything else happens.
import test_tabs { BrowserTab, wait }
import ./design { Sketch }
import ./helpers {
  design_of, heading, open_draft, pond, pond_sketch, refusal, square_coil, touch_through, wire_used,
}

with test_tabs

const too_short = "This wire needs a spool of 34 cm, counting its way home."

fn press(tab: BrowserTab, button: Str, by_finger: Bool) {
  if by_finger { tab.tap(button) } else { tab.click(button) }
}

test "a finger's drag lays its wire from the spool that has just been typed" {
  set_time_limit(120s)
  tab = open_draft(design_of(Sketch { ..pond_sketch, spool_cm: 30 }), [])
  tab.resize(390, 800)
  tab.tap("Spool (cm)")
  tab.type("Spool (cm)", "100")
  touch_through(tab, square_coil)
  expect wire_used(tab) == "33.6 of 100 cm"
  tab.tap("Undo")
  expect wire_used(tab) == "0.0 of 100 cm"
  tab.tap("Undo")
  expect wire_used(tab) == "0.0 of 30 cm" and tab.value("Spool (cm)") == "30"
}

test "a refusal's reason outlasts the press on the switch that left its field" {
  set_time_limit(120s)
  by_finger = each(false, true)
  tab = open_draft(pond(), square_coil)
  attempts: List<(Text, Text, Text)> = [
    ("Spool (cm)", "30", too_short),
    ("Threshold (mT)", "22.75", "The threshold is 6.0 to 60.0 mT, in tenths."),
    ("Title", "W".repeat(42), "A title has 1 to 40 characters."),
  ]
  for (field, entry, reason) in attempts {
    before = tab.value(field)
    tab.type(field, entry)
    press(tab, "Switch on", by_finger)
    wait(5s)
    expect tab.is_visible("Switch off") and tab.value(field) == before and refusal(tab) == reason
    press(tab, "Reel in", by_finger)
    expect refusal(tab) == ""
    tab.click("Undo")
  }
}

test "a press on Switch off leaves the current off, though the edit before it has switched off" {
  set_time_limit(120s)
  tab = open_draft(pond(), square_coil)
  tab.click("Switch on")
  tab.type("Title", "Lake")
  press(tab, "Switch off", each(false, true))
  expect heading(tab) == "Lake" and tab.is_visible("Switch on")
  tab.press_in("Switch on", "enter")
  expect tab.is_visible("Switch off")
}
