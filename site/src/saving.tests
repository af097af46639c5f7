// A wire that the player has made mustn't be lost.
import random
import test_tabs { BrowserTab, css, open_tab }
import ./helpers { drag_through, open_game, square_coil, wire_used }

with test_tabs

test "a tab that was left open doesn't erase the wire that another has laid since" {
  set_time_limit(120s)
  first = open_game()
  second = open_tab("/")
  drag_through(first, square_coil)
  second.click("Reverse")
  first.reload()
  expect wire_used(first) == "33.6 of 50 cm"
}

type Step = lay | connect | reel_in | undo | redo | reverse | change_level | reload

fn title(tab: BrowserTab) -> Text { tab.texts(css("h2")).join("") }

fn take_step(tab: BrowserTab, step: Step, x: Int) {
  match step {
    :lay => drag_through(tab, [(x, 600)])
    :connect => tab.press("s")
    :reel_in => tab.press("backspace")
    :undo => tab.press("ctrl+z")
    :redo => tab.press("ctrl+shift+z")
    :reverse => tab.press("r")
    :change_level => {
      tab.click(css("nav button", text: if title(tab) == "First Loop" { "2" } else { "1" }))
    }
    :reload => tab.reload()
  }
}

test "each level has one wire, whatever two tabs do in whatever order" {
  set_time_limit(240s)
  tabs = [open_game(), open_tab("/")]
  var latest = Map<Text, Text>(), dice = random.new(1)
  latest["First Loop"] = "0.0 of 50 cm"
  latest["Two Peaks"] = "0.0 of 68 cm"

  var steps = Step.all.flat_map(step => List.filled(4, step))
  dice.shuffle(edit steps)
  for step in steps {
    actor = tabs[dice.below(2)]
    take_step(actor, step, dice.below(800) - 400)
    if step is not (:reverse | :change_level | :reload) { latest[title(actor)] = wire_used(actor) }
    for tab in tabs { expect latest.get(title(tab)) == wire_used(tab) }
  }
}
