// What "Copy to Workshop" copies, and how it asks before it replaces the player's work.
import json
import test_tabs { BrowserTab, css, wait }
import ./design { Design, Sketch }
import ./levels { Level, puzzles }
import ./play { Play }
import ./progress { Progress }
import ./testing/fixtures {
  design_of, pond, pond_sketch, progress_with, small_coil, square_coil, wire_of,
}
import ./testing/links { code_of, pond_code }
import ./testing/page {
  drag_through, heading, open_draft, open_game, open_saved, open_second_tab, remove_pond,
  saved_progress, set_field, wire_used,
}

with test_tabs

fn question(tab: BrowserTab) -> Text { tab.texts(css("dialog h2")).join("") }

// First Loop is open with the small coil, and the draft is Pond with the square one.
fn open_beside_pond() -> BrowserTab {
  var kept = Progress()
  kept.record(:workshop(pond()), wire_of(square_coil, pond()), false)
  kept.record(:built_in(:first_loop), wire_of(small_coil, pond()), false)
  open_saved(kept)
}

test "Copy to Workshop replaces the draft as one step, and leaves the puzzle as it was" {
  set_time_limit(120s)
  var kept = Progress()
  kept.record(:workshop(pond()), wire_of(square_coil, pond()), false)
  kept.record(:built_in(:regatta), Level.regatta.solution(), false)
  tab = open_saved(kept)
  tab.click("Switch on")
  before = saved_progress(tab)
  length = wire_used(tab)
  tab.click("Copy to Workshop")
  tab.click("Replace it")
  expect heading(tab) == "Regatta" and tab.attribute("The Workshop", "aria-current") == "true"
  expect tab.count(css(".tag.bead")) == 4 and tab.count(css(".tag.boat")) == 6
  expect tab.value("Threshold (mT)") == "18.0" and tab.value("Spool (cm)") == "120"
  expect wire_used(tab) == length and tab.is_visible("Switch on")
  expect saved_progress(tab).draft().title == "Regatta" and not tab.is_visible("Copy to Workshop")

  tab.click("Undo")
  expect heading(tab) == "Pond" and wire_used(tab) == "33.6 of 50 cm" and tab.is_disabled("Undo")
  tab.click("10. Regatta, solved with a star")
  expect saved_progress(tab) == before
  tab.click("The Open Dish")
  expect not tab.is_visible("Copy to Workshop")
}

test "each of the ten can be copied to the Workshop, where its solution still wins" {
  level = puzzles[each(0..puzzles.size)]
  kept = progress_with(level, level.solution().points())
  var play = Play(kept, :built_in(level))
  play.copy_to_workshop(kept)
  expect play.board is :workshop(_) and play.board.title() == level.title and not play.is_won()
  play.change_bench(it => it.flip_switch())
  expect play.is_won()
}

test "a link leaves the draft alone, until its puzzle is copied to the Workshop" {
  set_time_limit(120s)
  tab = open_draft(pond(), small_coil)
  tab.visit("/#{code_of(Sketch { ..pond_sketch, title: "Lake", spool_cm: 40 }, square_coil)}")
  drag_through(tab, [(-160, 0)])
  expect heading(tab) == "Lake" and saved_progress(tab).draft() == pond()
  tab.click("Copy to Workshop")
  tab.click("Replace it")
  expect tab.value("Title") == "Lake" and wire_used(tab) == "9.8 of 40 cm"
  tab.click("Undo")
  expect heading(tab) == "Pond" and wire_used(tab) == "31.5 of 50 cm"
}

test "a copy asks first and names the draft, and declining changes nothing" {
  set_time_limit(120s)
  tab = open_beside_pond()
  tab.click("Switch on")
  saved = tab.stored(:local, "progress")
  for by_key in [false, true] {
    tab.click("Copy to Workshop")
    expect question(tab) == "Replace your draft, “Pond”?"
    if by_key { tab.press("escape") } else { tab.click("Cancel") }
    expect heading(tab) == "First Loop" and wire_used(tab) == "31.5 of 50 cm"
    expect tab.is_visible("Switch off") and tab.stored(:local, "progress") == saved
  }

  tab.reload()
  tab.click("Copy to Workshop")
  tab.click("Replace it")
  expect tab.value("Title") == "First Loop" and wire_used(tab) == "31.5 of 50 cm"
  tab.click("Undo")
  expect heading(tab) == "Pond" and wire_used(tab) == "33.6 of 50 cm"
}

test "a copy doesn't ask over a new draft, or over the very same copy" {
  set_time_limit(120s)
  tab = open_game()
  for _ in 0..2 {
    tab.click("1. First Loop, not solved")
    tab.click("Copy to Workshop")
    expect question(tab) == "" and tab.value("Title") == "First Loop"
  }

  tab.click("2. Two Peaks, not solved")
  tab.click("Copy to Workshop")
  expect question(tab) == "Replace your draft, “First Loop”?"
}

test "a wire alone is work, and so is a draft that another tab saved while this one slept" {
  set_time_limit(120s)
  tab = open_game()
  var kept = saved_progress(tab)
  (draft, places) = if each(false, true) {
    (Design(), small_coil)
  } else {
    (pond(), List<(Int, Int)>())
  }

  kept.record(:workshop(draft), wire_of(places, draft), false)
  tab.store(:local, "progress", json.encode(kept), is_heard: false)
  tab.click("Copy to Workshop")
  expect question(tab) == "Replace your draft, “{draft.title}”?"
}

test "a yes doesn't cover what another tab has done to the draft since the question" {
  set_time_limit(120s)
  (first, second) = (open_beside_pond(), open_second_tab())
  first.click("Copy to Workshop")
  second.click("The Workshop")
  set_field(second, "Title", "Lake")
  first.click("Replace it")
  expect question(first) == "Replace your draft, “Lake”?" and heading(second) == "Lake"
  wait(1s)
  first.click("Replace it")
  expect heading(second) == "First Loop"
}

test "a yes copies nothing if another tab has removed the puzzle since the question" {
  set_time_limit(120s)
  lake = design_of(Sketch { ..pond_sketch, title: "Lake" })
  (first, second) = (open_draft(lake, square_coil), open_second_tab())
  first.visit("/#{pond_code()}")
  first.click("Copy to Workshop")
  expect question(first) == "Replace your draft, “Lake”?"
  remove_pond(second)
  first.click("Replace it")
  expect heading(first) == "The Open Dish" and question(first) == ""
  first.click("The Workshop")
  expect heading(first) == "Lake" and wire_used(first) == "33.6 of 50 cm"
}
