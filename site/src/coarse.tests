import ./levels { Level }
import ./testing/fixtures { pond, round_coil, square_coil, wire_of }
import ./testing/hands { dragged }
import ./testing/slow_models { half_turns, stay_together }

fn coarse(wire: Wire) -> Wire {
  laid(corners_of(wire, most_stray) else panic("it has corners"), wire) else panic("it fits")
}

// With room to spare, since a coarse wire can be a little the longer.
fn wire_through(points: [Point]) -> Wire {
  Wire.through(points + [dish.second_terminal], 100_000) else panic("it fits")
}

test "the round coil keeps its turns and its place, in a fifth of its pieces" {
  wire = wire_of(round_coil(), pond())
  hint = coarse(wire)
  expect wire.pieces.size == 157 and hint.pieces.size <= 31 and stay_together(hint, wire)

  // The coil makes five half turns round the bead, and its two leads nearly one more.
  expect half_turns(wire, Point(0, -80)) == 6 and half_turns(hint, Point(0, -80)) == 6
}

test "a wire that's all corners on the grid stays as it is" {
  expect coarse(wire_of(square_coil, pond())) == wire_of(square_coil, pond())
}

test "a coil of 1 mm keeps each turn, and a strand that doubles back keeps each pass" {
  turn = [Point(10, 0), Point(10, 10), Point(0, 10), Point(0, 0)]
  tiny = wire_through([Point(0, 0)] + turn + turn + turn)
  expect half_turns(coarse(tiny), Point(5, 5)) == half_turns(tiny, Point(5, 5))

  passes = wire_through([0, -300, -100, -400, -390, -500].map(y => Point(-160, y)))
  expect coarse(passes).points().map(point => point.y) == [-300, -100, -400, -390, -500, 980]
}

test "a drag round the rim stays in the dish, and one that overshoots the terminal ends on it" {
  rim = List.filled_by(230, i => {
    angle = F64(100 + i * 3 / 2).to_radians()
    Point.nearest(2000.0 * angle.cos(), 2000.0 * angle.sin()).kept_in_dish()
  })

  wire = wire_through(rim + [Point(each(159, 162, 164), 981)])
  hint = coarse(wire)
  expect hint.is_connected() and hint.pieces.size < 40 and stay_together(hint, wire)
}

test "corners that skip a turn, stray or stop short aren't laid" {
  wire = wire_of(square_coil, pond())
  corners = corners_of(wire, most_stray) else panic("it has corners")
  expect laid(corners[..3] + corners[7..], wire) is none
  expect laid(corners[1..], wire) is none and laid(corners[..9], wire) is none
  expect laid([], wire) is none
  for (x, is_laid) in [(105, true), (115, false)] {
    moved = corners[..4] + [Corner { point: Point(x, 20), at: 4 }] + corners[5..]
    expect (laid(moved, wire) is not none) == is_laid
  }
}

test "a shaky drag along any hint keeps its route, and the turns of every coil" {
  level = Level.all[each(0..Level.all.size)]
  wire = wire_through(dragged(level.solution(), each(0, 3, 8)).points())
  hint = coarse(wire)
  expect stay_together(hint, wire) and hint.pieces.size < wire.pieces.size
  for coil in level.solution_coils() {
    expect half_turns(hint, coil.middle) == half_turns(wire, coil.middle)
  }
}

type Step = Int where -40 <= it <= 40

test "any scribble's coarse wire stays within 1 mm of it" (
  start: Point,
  steps: List<(Step, Step)>,
) {
  var points: List<Point> = [start.kept_in_dish()]
  for (right, down) in steps {
    points.push(points[points.size - 1].moved(F64(right), F64(down)).kept_in_dish())
  }

  wire = wire_through(points)
  expect coarse(wire).is_connected() and stay_together(coarse(wire), wire)
}
