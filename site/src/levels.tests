import random
import ./dish

fn wins(level: Level, wire: Wire) -> Bool { level.puzzle().judge(wire, :forward).is_win() }

expect Level.open_dish.solution().is_connected()

// A puzzle that lost a bead or a boat could still be won, so the tests below wouldn't notice.
test "each puzzle has all of its beads and boats" {
  expect puzzles.map(level => level.puzzle().beads.size) == [1, 2, 1, 1, 4, 1, 3, 1, 2, 4]
  expect puzzles.map(level => level.puzzle().boats.size) == [1, 3, 6, 3, 2, 6, 3, 3, 3, 6]
}

test "every puzzle can be won with a star" {
  level = puzzles[each(0..puzzles.size)]
  wire = level.solution()
  expect wire.is_connected() and wins(level, wire)
  expect wire.length <= level.star_cm * centimeter
}

test "a solution still wins when it's traced up to a millimeter astray" {
  level = puzzles[each(0..puzzles.size)]
  var shake = random.new(each(0..5)), wire = Wire(level.allowance())
  for point in level.solution().points() {
    wire.lay_toward(point.moved(20.0 * shake.float() - 10.0, 20.0 * shake.float() - 10.0))
  }

  wire.connect()
  expect wins(level, wire)
}

test "every star can be earned on the keyboard's grid of a millimeter" {
  level = puzzles[each(0..puzzles.size)]
  var wire = Wire(level.allowance())
  for point in level.solution().points() {
    corner = Point((point.x + 5).floor_div(10) * 10, (point.y + 5).floor_div(10) * 10)
    if corner.is_within(70, wire.tip()) { continue }
    wire.lay_toward(wire.tip().moved(0.0, -50.0))
    wire.swing_to(corner)
  }

  expect wire.is_connected() and wins(level, wire)
  expect wire.length <= level.star_cm * centimeter
}

test "no puzzle is won just by running the wire from bead to bead" {
  level = puzzles[each(0..puzzles.size)]
  wire = Wire.through(level.puzzle().beads + [dish.second_terminal], level.allowance())
    else panic("the wire fits")
  expect not wins(level, wire)
}
