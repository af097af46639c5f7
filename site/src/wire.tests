fn laid(allowance: Allowance, targets: [Point]) -> Wire {
  var wire = Wire(allowance)
  for target in targets { wire.lay_toward(target) }
  wire
}

test "a wire is as long as its pieces, and connecting it twice adds nothing" {
  var wire = laid(3000, [Point(-160, 0), Point(160, 0)])
  expect wire.length == 980 + 320 and not wire.is_connected()
  wire.connect()
  wire.connect()
  expect wire.length == 980 + 320 + 980 and wire.pieces.size == 3
  expect wire.slack() == 720
}

test "laying stops where just enough is left to get home" {
  // 240 out and 400 back is a 3-4-5 triangle on the terminals.
  wire = laid(640, [Point(-160, 0)])
  expect wire.tip() == Point(-160, 740) and wire.slack() == 0
}

test "a target outside the dish leads to the rim" {
  expect laid(9000, [Point(3000, 0)]).tip() == Point(999, 0)
}

test "a route that's too long, or leaves the dish, is refused" {
  expect Wire.through([Point(-160, 740)], 640) is not none
  expect Wire.through([Point(-160, 740)], 639) is none
  expect Wire.through([Point(1001, 0)], 9000) is none
}

test "a swing moves just the tip, as far as the rim, and not past the spool" {
  var wire = laid(4000, [Point(-160, 0), Point(160, 0)])
  wire.swing_to(Point(3000, 0))
  expect wire.points() == [Point(-160, 0), Point(999, 0)]

  var taut = laid(640, [Point(-160, 740)])
  taut.swing_to(Point(-160, 730))
  expect taut.points() == [Point(-160, 740)]
  taut.swing_to(first_terminal)
  expect taut == Wire(640)
}

test "reeling in goes back round corners, and stops at the terminal" {
  var wire = laid(3000, [Point(-160, 0), Point(160, 0)])
  wire.reel_in(200)
  expect wire.tip() == Point(-40, 0)
  wire.reel_in(200)
  expect wire.tip() == Point(-160, 80)
  wire.reel_in(5000)
  expect wire == Wire(3000)
}

test "any wire can be reeled in, and gets shorter" (spare: u16, targets: List<Point>) {
  var wire = laid(320 + Int(spare) / 8, targets)
  while not wire.pieces.is_empty() {
    before = wire.length
    wire.reel_in(200)
    expect wire.length < before
  }
}

fn true_length(wire: Wire) -> F64 {
  wire.pieces.sum(piece => F64(piece.to.x - piece.from.x).hypot(F64(piece.to.y - piece.from.y)))
}

test "any wire is charged its true length, and at most 0.2 mm more" (steps: List<(i8, i8)>) {
  var wire = Wire(20_000)
  for (right, down) in steps { wire.lay_toward(wire.tip().moved(F64(right), F64(down))) }
  expect true_length(wire) <= F64(wire.length) <= true_length(wire) + 2.0
}

test "a whole spool of the tiniest slanting pieces is charged its true length" {
  var wire = Wire(20_000)
  for i in 0..13_900 {
    wire.lay_toward(if i % 2 == 0 { Point(-159, 979) } else { first_terminal })
  }

  expect wire.pieces.size == 13_900
  expect true_length(wire) <= F64(wire.length) <= true_length(wire) + 2.0
}

test "reeling in takes up as much of a drag's many pieces as of one" {
  var wire = laid(5000, List.filled_by(70, i => Point(-159 + i, 956 - 24 * i)))
  expect wire.length == 1682
  wire.reel_in(200)
  expect wire.length == 1482
}

// Older saves have wires that were measured this way, and none of them may be dropped.
test "a wire still fits a spool that it filled with each piece rounded up" (targets: List<Point>) {
  points = targets.map(target => target.kept_in_dish())
  var tip = first_terminal, charged = 0, needed = 320
  for point in points {
    charged += tip.distance_to(point)
    needed = max(needed, charged + point.distance_to(second_terminal))
    tip = point
  }

  expect Wire.through(points, needed) is not none
}
