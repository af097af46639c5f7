import ./dish

// A wire that's this long from terminal to terminal.
fn hairpin(length: Int) -> Wire {
  y = 980 - (length - 320) / 2
  Wire.through([Point(-160, y), Point(160, y), dish.second_terminal], 5000) else panic("it fits")
}

test "the star takes a win within its length, and is kept" {
  var kept = Progress {}
  kept.record(:built_in(:first_loop), hairpin(2000), false)
  expect kept.standing(:built_in(:first_loop)) == :unsolved
  kept.record(:built_in(:first_loop), hairpin(3302), true)
  expect kept.standing(:built_in(:first_loop)) == :solved
  kept.record(:built_in(:first_loop), hairpin(3300), true)
  kept.record(:built_in(:first_loop), hairpin(4000), true)
  expect kept.standing(:built_in(:first_loop)) == :starred
    and kept.standing(:built_in(:two_peaks)) == :unsolved
  expect kept.wire_for(:built_in(:first_loop)) == hairpin(4000)
}

test "a saved wire that's too long for its spool is dropped" {
  var kept = Progress {}
  kept.wires["first_loop"] = [Point(0, -900), Point(0, 900), Point(0, -900)]
  expect kept.wire_for(:built_in(:first_loop)).length == 0
}

test "the way on skips what's solved, and comes back round to what isn't" {
  var kept = Progress {}
  kept.record(:built_in(:first_loop), hairpin(4000), true)
  expect kept.next_unsolved(:open_dish) == :two_peaks
  expect kept.next_unsolved(:two_peaks) == :narrows
  expect kept.next_unsolved(:regatta) == :two_peaks
}

test "a saved wire that leaves the dish is dropped" {
  var kept = Progress {}
  kept.wires["first_loop"] = [Point(0, 0), Point(1001, 0)]
  expect kept.wire_for(:built_in(:first_loop)) == Wire(5000)
}

test "progress reads back from its saved text" (kept: Progress) {
  expect json.decode<Progress>(json.encode(kept)) == kept
}

test "an older save's best gets a wire from a win that equals it, and not from a longer one" {
  wire = Level.narrows.solution()
  var kept = Progress {}
  kept.bests["narrows"] = wire.length - 1
  kept.record(:built_in(:narrows), wire, true)
  expect kept.best_wire(:built_in(:narrows)) is none
    and kept.best(:built_in(:narrows)) == wire.length - 1
  kept.bests["narrows"] = wire.length
  kept.record(:built_in(:narrows), wire, true)
  expect kept.best_wire(:built_in(:narrows)) == wire
}

test "a damaged best wire isn't offered, and a win of the best length takes its place" {
  wire = Level.narrows.solution()
  damaged = [hairpin(wire.length).points(), wire.points()[..30].list(), [Point(1001, 0)]]
  var kept = Progress {}
  kept.bests["narrows"] = wire.length
  kept.best_wires["narrows"] = damaged[each(0..3)]
  expect kept.best_wire(:built_in(:narrows)) is none
  kept.record(:built_in(:narrows), wire, true)
  expect kept.best_wire(:built_in(:narrows)) == wire
}

test "whatever level a save names, all the rest of it is read" (kept: Progress, name: Text) {
  saved = json.fill(
    `{"level": ?, "wires": ?, "bests": ?, "best_wires": ?}`,
    name,
    kept.wires,
    kept.bests,
    kept.best_wires,
  )
  level = Level.all.first_where(known => known.name == name) else :open_dish
  read = json.decode<Progress>(saved)
  expect read
    == Progress { level: name, wires: kept.wires, bests: kept.bests, best_wires: kept.best_wires }
  expect name == workshop_name or read.board_named(read.level) == :built_in(level)
}

test "each level is read and written as its name, as older saves have it" {
  level = Level.all[each(0..Level.all.size)]
  expect json.encode(Progress(level: level)).starts_with(`{"level":` + json.quote(level.name))
  for (saved, opens) in [(json.fill(`{"level": ?}`, level.name), level), ("\{}", Level.open_dish)] {
    kept = json.decode<Progress>(saved)
    expect kept.board_named(kept.level) == :built_in(opens)
  }
}

test "a saved draft that breaks a limit gives way to a new one, and spoils nothing else" {
  sketch = `{"title":"","beads":[],"boats":[],"threshold":150,"spool_cm":50}`
  kept = json.decode<Progress>(`{"bests":{"narrows":4201},"sketch":` + sketch + "}")
  expect kept.draft() == Design() and kept.best(:built_in(:narrows)) == 4201
}
