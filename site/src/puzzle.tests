import ./dish

const on_strand = Point(-160, 0)
const far_off = Point(700, 0)

// One strand runs up the dish, and makes 9.9 mT at `on_strand`.
fn outcome_of(beads: List<Point>, boats: List<Point>, threshold: Strength) -> Outcome {
  strand = Wire.through([Point(-160, -900)], 9000) else panic("the wire fits")
  Puzzle { beads, boats, threshold }.judge(strand, :forward)
}

test "a bead has to pass the threshold, and not just reach it" {
  expect outcome_of([on_strand], [], 98).is_win()
  expect not outcome_of([on_strand], [], 99).is_win()
}

test "one bead that stays down loses" {
  outcome = outcome_of([on_strand, far_off], [], 90)
  expect outcome.lifted_count() == 1 and not outcome.is_win()
}

test "one tipped boat loses" {
  outcome = outcome_of([on_strand], [far_off, Point(-160, 400)], 90)
  expect outcome.lifted_count() == 1 and outcome.tipped_count() == 1 and not outcome.is_win()
}

test "only the boat by the wire tips, and it reads the strongest field in its ring" {
  // By integration, the strand makes 5.92 mT at this spot, and up to 7.58 mT in the ring.
  beside = Point(-40, 0)
  boats = outcome_of([], [far_off, beside], 90).boats
  expect boats[0].spot == far_off and not boats[0].is_tipped
  expect boats[1] == Boat { spot: beside, strength: 75, is_tipped: true }
}

test "a boat on calm liquid is still tipped by a spike at its side" {
  expect outcome_of([], [Point(0, 0)], 90).tipped_count() == 1
  expect outcome_of([], [Point(56, 0)], 90).tipped_count() == 0
}

test "a boat's ring reaches exactly 0.7 cm" {
  // The nearest spike to these boats is the one at (-56, 0).
  expect outcome_of([], [Point(14, 0)], 90).tipped_count() == 1
  expect outcome_of([], [Point(15, 0)], 90).tipped_count() == 0
}

expect not outcome_of([], [], 90).is_win()

fn is_tipped_by_wire_beneath(spot: Point) -> Bool {
  // Each turn is a triangle that opens from the spot toward the middle of the dish.
  inward = F64(-spot.y).atan2(F64(-spot.x))
  var turn: List<Point> = [spot]
  for angle in [inward - 0.5, inward + 0.5] {
    turn.push(spot.moved(200.0 * angle.cos(), 200.0 * angle.sin()))
  }

  coil = Wire.through(turn + turn + turn + turn, 9000) else panic("the wire fits")
  judge_boat(coil, :forward, spot).is_tipped
}

// This boat is so near the rim that it has no site in its berth.
expect is_tipped_by_wire_beneath(Point(970, -394).kept_in_dish())

test "wherever a boat floats, a coil beneath it tips it" (spot: Point) {
  expect is_tipped_by_wire_beneath(spot.kept_in_dish())
}
