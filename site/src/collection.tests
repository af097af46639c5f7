import json
import test_tabs { BrowserTab, css }
import ./design { Sketch }
import ./levels { Level }
import ./progress { Progress }
import ./testing/fixtures { pond, pond_sketch, round_coil, small_coil, square_coil, wire_of }
import ./testing/links { challenge_of, code_of, pond_code, short_code_of }
import ./testing/page {
  drag_through, heading, move_to, open_game, open_link, open_saved, open_text, remove_pond,
  saved_progress, wire_used,
}

with test_tabs

fn listed(tab: BrowserTab) -> List<Text> {
  tab.click("Shared puzzles")
  (titles, records) = (tab.texts(css(".collection b")), tab.texts(css(".collection small")))
  tab.click("Back to the dish")
  List.filled_by(titles.size, i => "{titles[i]}, {records[i]}")
}

fn pond_link(tab: BrowserTab) -> Text {
  tab.click("Shared puzzles")
  tab.click("Link to Pond")
  tab.value("Link").cut('#').1 else panic("a link has a fragment")
}

test "the list starts empty, and says how to fill it" {
  tab = open_game()
  tab.click("Shared puzzles")
  expect tab.has_text(css(".collection"), "None yet.") and tab.count(css(".collection li")) == 0
}

test "the same puzzle is listed once, as its first link had it, and any other is new" {
  set_time_limit(240s)
  tab = open_link(pond_code())
  drag_through(tab, square_coil)
  tab.click("Switch on")
  lake = Sketch { ..pond_sketch, title: "Lake", boats: pond_sketch.boats.reversed() }
  tab.visit("/#{code_of(lake, square_coil)}")
  expect heading(tab) == "Pond" and wire_used(tab) == "33.6 of 50 cm"
  expect listed(tab) == ["Pond, Best: 33.6 cm · ★ for 34 cm or less"]

  tab.visit("/#{code_of(pond_sketch, small_coil)}")
  expect wire_used(tab) == "0.0 of 50 cm"
  tab.visit("/#{code_of(Sketch { ..pond_sketch, title: "Third", threshold: 151 }, square_coil)}")
  expect listed(tab) == [
    "Third, Not solved · ★ for 34 cm or less",
    "Pond, Not solved · ★ for 32 cm or less",
    "Pond, Best: 33.6 cm · ★ for 34 cm or less",
  ]
  tab.click("Shared puzzles")
  expect tab.count(css("li:last-child .starred")) == 1 and tab.count(css(".medal.unsolved")) == 2
}

test "an old link still opens with its exact hint, and stays when its short one is opened" {
  set_time_limit(120s)
  sent_before = "AqwCZAIAnwEEsAmnBd8SABLHAYgOAO8QkAMAAJADjwMAAI8DkAMAAPAQeKABUG9uZA.204c7515"
  tab = open_link(sent_before)
  expect heading(tab) == "Pond" and tab.texts(css(".spool small")) == ["★ for 34 cm or less"]
  expect saved_progress(tab).collection()[0].hint == wire_of(square_coil, pond())
  drag_through(tab, square_coil)
  tab.click("Switch on")
  tab.visit("/#{short_code_of(pond_sketch, square_coil)}")
  expect listed(tab) == ["Pond, Best: 33.6 cm · ★ for 34 cm or less"]
  expect pond_link(tab) == sent_before
}

test "a short link stays when its old one is opened, and through a reload" {
  set_time_limit(120s)
  short = short_code_of(pond_sketch, round_coil())
  tab = open_link(short)
  tab.visit("/#{code_of(pond_sketch, round_coil())}")
  expect listed(tab) == ["Pond, Not solved · ★ for 41 cm or less"]
  tab.reload()
  expect pond_link(tab) == short
}

test "from the list, a puzzle can be played, or its link got again, and Cancel keeps it" {
  set_time_limit(120s)
  tab = open_link(code_of(pond_sketch, small_coil))
  drag_through(tab, square_coil)
  tab.click("Switch on")
  tab.click("Play First Loop")
  tab.click("Shared puzzles")
  expect tab.count(css(".medal.solved")) == 1
  tab.click("Link to Pond")
  expect tab.value("Link").ends_with("/#{code_of(pond_sketch, small_coil)}")
  tab.click("Done")
  tab.click("Remove Pond")
  tab.click("Cancel")
  tab.click("Play Pond")
  expect heading(tab) == "Pond"
    and tab.is_visible("Best: 33.6 cm")
    and tab.count(css("dialog")) == 0
}

test "a puzzle that's removed in one tab goes from both, for good, and takes nothing else" {
  set_time_limit(240s)
  var kept = Progress()
  kept.record(:workshop(pond()), wire_of(small_coil, pond()), false)
  kept.record(:built_in(:narrows), Level.narrows.solution(), true)
  kept.record(:built_in(:open_dish), Level.open_dish.solution(), false)
  first = open_saved(kept)
  first.visit("/#{pond_code()}")
  second = open_link(pond_code())
  drag_through(first, square_coil)
  first.click("Switch on")
  expect second.is_visible("Best: 33.6 cm")

  second.click("Hint")
  remove_pond(first)
  expect second.attribute("Hint", "aria-pressed") == "false"
  for tab in [first, second] {
    expect heading(tab) == "The Open Dish" and tab.is_disabled("Undo")
    tab.click("Reverse")
    tab.reload()
    expect heading(tab) == "The Open Dish" and listed(tab) == [] and saved_progress(tab) == kept
  }

  second.visit("/#{pond_code()}")
  expect wire_used(second) == "0.0 of 50 cm" and not second.is_visible("Best wire")
  expect listed(first) == ["Pond, Not solved · ★ for 34 cm or less"]
}

test "a tab that slept through a removal neither brings the puzzle back nor spoils the open dish" {
  set_time_limit(240s)
  tab = open_link(pond_code())
  drag_through(tab, square_coil)
  tab.click("Switch on")
  var kept = saved_progress(tab)
  kept.remove(challenge_of(pond_sketch, square_coil))
  tab.store(:local, "progress", json.encode(kept), is_heard: false)
  tab.click(each("Clear", "Best wire", "Copy to Workshop"))
  after = saved_progress(tab)
  expect heading(tab) == "The Open Dish" and after.shared.is_empty() and after.bests.is_empty()
  expect after.wire_for(:built_in(:open_dish)) == Level.open_dish.solution()
  expect after.draft() == kept.draft()
}

test "a stroke whose puzzle is removed under it is dropped" {
  set_time_limit(120s)
  (first, second) = (open_link(pond_code()), open_link(pond_code()))
  move_to(first, 0, 0)
  first.pointer_down()
  remove_pond(second)
  flower = wire_used(first)
  move_to(first, 300, 0)
  first.pointer_up()
  expect wire_used(first) == flower and saved_progress(first).wires.is_empty()
}

test "a saved puzzle that's damaged isn't listed or opened, and its link mends it" {
  set_time_limit(120s)
  name = challenge_of(pond_sketch, square_coil).name()
  code = if each(false, true) { "?" } else { code_of(pond_sketch, small_coil) }
  saved = json.fill(
    `{"level": ?, "shared": ?, "bests": {"narrows": 4201}}`,
    name,
    Map.of([name], key => (key, code)),
  )
  tab = open_text(saved)
  expect heading(tab) == "The Open Dish"
    and listed(tab) == []
    and tab.is_visible("3. The Narrows, solved")
  tab.visit("/#{pond_code()}")
  expect listed(tab) == ["Pond, Not solved · ★ for 34 cm or less"]
}
