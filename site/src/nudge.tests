import random
import ./challenge { Challenge }
import ./design { Sketch }
import ./dish { centimeter }
import ./levels { Level }
import ./route { Leg }
import ./testing/fixtures { design_of, pond_sketch, round_coil }
import ./testing/hands { dragged }
import ./testing/links { challenge_of }
import ./testing/slow_models { stay_together }

// Shares it, and checks all that a friend gets. Gives the link's size as a percentage of the exact
// link's.
fn shared_percent(exact: Challenge) -> Int {
  code = exact.coarsened().code()
  opened = Challenge.from_code(code) else panic("the link is sound")
  expect opened.design == exact.design and opened.name() == exact.name()
  expect stay_together(opened.hint, exact.hint)
  100 * code.size / exact.code().size
}

// The hardest puzzle that this wire wins: the threshold is a tenth under its weakest bead, the
// spool has no centimeter to spare, and there are boats wherever one is just short of tipping.
fn narrowest(beads: List<Point>, wire: Wire) -> Challenge {
  readings = Puzzle { beads, boats: [], threshold: 0 }.judge(wire, :forward).beads
  weakest = readings.map(bead => Int(bead.strength)).min() else panic("there are beads")
  spool_cm = wire.length.ceil_div(centimeter)
  var sketch = Sketch {
    title: "Narrow",
    beads,
    boats: [],
    threshold: min(weakest - 1, 600),
    spool_cm,
  }

  for i in 0..900 {
    spot = Point(60 * (i % 30) - 870, 60 * (i / 30) - 870)
    more = Sketch { ..sketch, boats: sketch.boats + [spot] }
    _ = more.checked() catch _ { continue }
    if field.strength_at(wire.pieces, :forward, spot) > calm_limit { continue }
    boat = Puzzle { beads, boats: [spot], threshold: 0 }.judge(wire, :forward).boats[0]
    if calm_limit - 2 <= boat.strength <= calm_limit { sketch = more }
  }

  design = design_of(sketch)
  respooled = Wire.through(wire.points(), design.allowance()) else panic("it fits")
  Challenge.of(design, respooled) else panic("it wins")
}

test "the round coil's link is short even if its bead lifts by only a tenth, on a full spool" {
  exact = challenge_of(Sketch { ..pond_sketch, threshold: 348, spool_cm: 41 }, round_coil())
  expect shared_percent(exact) < 50
}

test "each hint, dragged by a steady or a shaky hand, has a short link however narrowly it wins" {
  set_time_limit(120s)
  level = levels.puzzles[each(0..levels.puzzles.size)]
  exact = narrowest(level.puzzle().beads, dragged(level.solution(), each(0, 4)))
  expect shared_percent(exact) < 50
}

const coil_places: List<(Int, Int)> = [
  (-400, -200), (0, -500), (400, -200), (350, 300), (-350, 300),
]

test "so has a wire of up to five coils, of any size and wound either way" {
  set_time_limit(120s)
  seed = each(0..60)
  var rng = random.new(u64(seed)), legs = List<Leg>(), beads = List<Point>()
  for (x, y) in coil_places[..1 + rng.below(5)] {
    bead = Point(x + rng.below(60), y + rng.below(60))
    (radius, from) = (70 + rng.below(110), rng.below(360))
    sweep = (540 + rng.below(500)) * (1 - 2 * rng.below(2))
    legs.push(:coil(bead.x, bead.y, radius, from, sweep))
    beads.push(bead)
  }

  path = Wire.through(route.points(legs), 200 * centimeter) else panic("it fits")
  expect shared_percent(narrowest(beads, dragged(path, seed % 5, seed: u64(seed)))) < 50
}

test "a win that no coarse wire can keep is shared exactly" {
  // Only these loops, which are too small for the grid, lift the bead.
  turn = [Point(2, -2), Point(2, 2), Point(-2, 2), Point(-2, -2)]
  points = List.filled(1000, turn).flat_map(it => it) + [dish.second_terminal]
  wire = Wire.through(points, 200 * centimeter) else panic("it fits")
  exact = narrowest([Point(0, 0)], wire)
  expect exact.coarsened() == exact and shared_percent(exact) == 100
}
