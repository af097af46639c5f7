// The points that a player's hand would go through, for tests that have no page.
import random
import /site/src/bench { Bench }
import /site/src/dish { Point }
import /site/src/wire { Wire }

// Where a hand is as it follows the wire in steps of 2.5 mm, which take no notice of its corners.
pub fn steps_along(wire: Wire) -> List<Point> {
  var steps = List<Point>(), ahead = 0.0
  for piece in wire.pieces {
    length = F64(piece.to.x - piece.from.x).hypot(F64(piece.to.y - piece.from.y))
    while ahead < length {
      steps.push(piece.from.toward(piece.to, ahead / length))
      ahead += 25.0
    }

    ahead -= length
  }

  steps
}

// The same, for a hand that goes right into every corner.
pub fn steps_into_corners(wire: Wire) -> List<Point> {
  wire.pieces.flat_map(piece => {
    count = max(piece.from.distance_to(piece.to) / 25, 1)
    List.filled_by(count, i => piece.from.toward(piece.to, F64(i + 1) / F64(count)))
  })
}

// The wire that a hand lays along this route, if it shakes by up to `tremor` each way.
pub fn dragged(route: Wire, tremor: Int, seed: u64 = 1) -> Wire {
  var bench = Bench(Wire(route.allowance)), rng = random.new(seed)
  bench.press(dish.first_terminal)
  for step in steps_into_corners(route) {
    (right, down) = (rng.below(2 * tremor + 1) - tremor, rng.below(2 * tremor + 1) - tremor)
    bench.drag(step.moved(F64(right), F64(down)))
  }

  bench.release(dish.second_terminal)
  bench.wire
}
