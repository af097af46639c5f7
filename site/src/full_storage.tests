// What a tab couldn't save is saved once there's room, beside whatever other tabs have saved.
import json
import random
import test_tabs { BrowserTab, css }
import ./board { Board }
import ./levels { Level }
import ./testing/fixtures { pond, pond_sketch, sized_coil, square_coil, wire_of }
import ./testing/links { challenge_of, pond_code }
import ./testing/page {
  drag_through, heading, open_draft, open_game, open_link, open_second_tab, open_wired, remove_pond,
  saved_progress, set_field, status, wire_used,
}
import ./wire { Wire }

with test_tabs

const failure = "Your changes couldn't be saved on this device."

test "while storage is full, wires and wins last, and they're saved once there's room" {
  set_time_limit(120s)
  tab = open_game()
  tab.set_storage_full(true)
  drag_through(tab, square_coil)
  tab.click("Switch on")
  expect tab.is_visible(failure)
  tab.click("Play Two Peaks")
  tab.set_storage_full(false)
  tab.click("1. First Loop, solved")
  tab.reload()
  expect wire_used(tab) == "33.6 of 50 cm" and tab.is_visible("Best: 33.6 cm")
}

test "a tab whose save failed saves again, though another tab has saved since" {
  set_time_limit(120s)
  (first, second) = (open_wired(:first_loop, square_coil), open_second_tab())
  first.set_storage_full(true)
  first.click("Switch on")
  expect first.is_visible(failure)
  first.set_storage_full(false)
  second.click("3. The Narrows, not solved")
  drag_through(second, [(-160, 0)])
  laid = wire_used(second)
  second.close()

  first.visit("/#{pond_code()}")
  drag_through(first, square_coil)
  first.click("Switch on")
  first.reload()
  expect heading(first) == "Pond" and first.is_visible("Best: 33.6 cm")
  first.click("Shared puzzles")
  expect first.texts(css(".collection b")) == ["Pond"]
  first.click("Back to the dish")
  first.click("1. First Loop, solved")
  expect first.is_visible("Best: 33.6 cm") and first.is_visible("Best wire")
  first.click("3. The Narrows, not solved")
  expect wire_used(first) == laid and laid.starts_with("9.8 of")
}

test "where both tabs changed the draft, the saved one stays, and Undo brings back the other" {
  set_time_limit(120s)
  (first, second) = (open_draft(pond(), square_coil), open_second_tab())
  first.set_storage_full(true)
  set_field(first, "Title", "Lake")
  first.set_storage_full(false)
  set_field(second, "Spool (cm)", "40")
  expect heading(first) == "Pond" and wire_used(first) == "33.6 of 40 cm"
  expect first.is_visible(failure)
  first.click("Undo")
  expect heading(second) == "Lake" and wire_used(second) == "33.6 of 50 cm"
  expect not first.is_visible(failure)
}

test "a tab whose save failed keeps its win, whatever is saved while it sleeps" {
  set_time_limit(120s)
  tab = open_wired(:first_loop, square_coil)
  tab.set_storage_full(true)
  tab.click("Switch on")
  tab.set_storage_full(false)
  var theirs = saved_progress(tab)
  theirs.record(:built_in(:narrows), Level.narrows.solution(), true)
  text = [some(json.encode(theirs)), some("[]"), none][each(0..3)]
  tab.store(:local, "progress", text, is_heard: false)
  tab.click("Reverse")
  expect (tab.stored(:local, "progress.unread") == "[]") == (text == "[]")
  tab.reload()
  expect tab.is_visible("Best: 33.6 cm")
  expect saved_progress(tab).bests.has("narrows") == (text == json.encode(theirs))
}

test "the best wire is laid, even by the first press whose save fails" {
  set_time_limit(120s)
  (first, second) = (open_wired(:first_loop, square_coil), open_second_tab())
  first.click("Switch on")
  first.click("Clear")
  second.click("3. The Narrows, not solved")
  first.set_storage_full(true)
  first.click("Best wire")
  expect first.is_visible(failure) and wire_used(first) == "33.6 of 50 cm"
}

test "a removal that couldn't be saved is saved once there's room, and takes the puzzle's progress" {
  set_time_limit(120s)
  tab = open_link(pond_code())
  drag_through(tab, square_coil)
  tab.click("Switch on")
  expect tab.is_visible("Best: 33.6 cm")
  tab.set_storage_full(true)
  remove_pond(tab)
  expect heading(tab) == "The Open Dish" and tab.is_visible(failure)
  expect saved_progress(tab).collection() == [challenge_of(pond_sketch, square_coil)]

  tab.set_storage_full(false)
  tab.click("1. First Loop, not solved")
  tab.reload()
  expect heading(tab) == "First Loop" and saved_progress(tab).shared.is_empty()
  tab.visit("/#{pond_code()}")
  expect heading(tab) == "Pond" and wire_used(tab) == "0.0 of 50 cm"
  expect tab.texts(css(".spool small")) == ["★ for 34 cm or less"]
}

fn go_to(tab: BrowserTab, board: Board) {
  match board {
    :built_in(level) => tab.click(css("nav button", text: "{Int(level)}"))
    :workshop(_) => tab.click("The Workshop")
    :shared(sent) => tab.visit("/#{sent.code()}")
  }
}

// A slow model of a save, or of what one tab has yet to save. Its keys are boards' names.
data Model { wires: Map<Text, Wire> = Map(), wins: List<(Text, Wire)> = [] }

test "whenever the storage fills, a change with room saves its tab's work, and keeps the other's" {
  set_time_limit(240s)
  boards: List<Board> = [
    :built_in(:first_loop),
    :workshop(pond()),
    :shared(challenge_of(pond_sketch, square_coil)),
  ]
  tabs = [open_draft(pond(), []), open_second_tab()]
  for tab in tabs { tab.set_frame_rate(1) }
  var saved = Model {}, unsaved = [Model {}, Model {}], dice = random.new(1)
  var halves = List.filled_by(16, i => 76 + 2 * i)
  dice.shuffle(edit halves)
  for round, half in halves {
    // The last two rounds give each tab its turn with room.
    actor = if round < 14 { dice.below(2) } else { round - 14 }
    is_full = round < 14 and dice.below(2) == 0
    (tab, board) = (tabs[actor], boards[dice.below(3)])
    tab.set_storage_full(is_full)
    go_to(tab, board)
    if dice.below(4) == 0 {
      tab.press("r")
    } else {
      if tab.is_enabled("Clear") { tab.click("Clear") }
      drag_through(tab, sized_coil(half))
      tab.press("s")
      expect status(tab).starts_with("Solved!")
      wire = wire_of(sized_coil(half), pond())
      unsaved[actor].wires[board.name()] = wire
      if board is not :workshop(_) { unsaved[actor].wins.push((board.name(), wire)) }
    }

    if is_full { continue }
    done = replace(edit unsaved[actor], Model {})
    saved.wins.extend(done.wins)
    for name, wire in done.wires { saved.wires[name] = wire }
    unsaved[1 - actor].wires.retain((name, _) => not done.wires.has(name))

    kept = saved_progress(tab)
    expect kept.board_named(kept.level) == board
    for other in boards {
      expect kept.wire_for(other) == (saved.wires.get(other.name()) else Wire(5000))
      wins = saved.wins.filter(win => win.0 == other.name()).map(win => win.1)
      expect kept.best_wire(other) == wins.min_by(wire => wire.length)
    }
  }
}
