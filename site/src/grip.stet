// Reshapes a finished wire by pulling on one spot of it.
import math { pi }
import ./dish { Point, first_terminal }
import ./wire { Allowance, Wire }

// A press has to be this near the wire to take hold of it.
const grab_distance = 130

// A pull is felt this far along the wire each way, so it moves one strand and not its neighbors.
const pull_reach = 380

// Where the pull is felt, long pieces are cut to about this length so that they can curve, and tiny
// ones are merged.
const knot_spacing = 40
const closest_knots = 10

// A knot is a corner of the wire, or a place to cut it. `along` is how far along the wire it is,
// with each piece rounded up, so the last knot's may be well past the wire's own length.
data Knot { point: Point, along: Int, is_corner: Bool }

pub type Grip {
  hand: Point,
  held: Int,
  knots: List<Knot>,
  length: Int,
  pub readonly allowance: Allowance,
}

// Takes hold of the nearest spot of the wire, if there's one in reach.
pub fn Grip.on(wire: Wire, hand: Point) -> Grip? {
  claim if result is some(grip) { grip.allowance == wire.allowance }

  var knots = knots_of(wire)
  nearest = try knots.min_by(knot => knot.point.distance_to(hand))
  if not nearest.point.is_within(grab_distance, hand) { return none }

  // A cut is rounded to a whole point, which kinks the wire. So the cuts stop just past the pull.
  knots.retain(knot => {
    knot.is_corner or (knot.along - nearest.along).abs() < pull_reach + 2 * knot_spacing
  })

  length = (try knots.last()).along
  Grip { hand, held: nearest.along, knots, length, allowance: wire.allowance }
}

fn knots_of(wire: Wire) -> List<Knot> {
  var knots = List<Knot>(), along = 0
  for piece in wire.pieces {
    length = piece.from.distance_to(piece.to)
    cuts = max(length / knot_spacing, 1)
    for cut in 1..=cuts {
      point = piece.from.toward(piece.to, F64(cut) / F64(cuts))
      knots.push(Knot { point, along: along + length * cut / cuts, is_corner: cut == cuts })
    }

    along += length
  }

  knots
}

// The wire once the hand has moved here, or as far toward here as the spool allows. It's none if
// the wire doesn't move.
pub fn Grip.pulled_to(self, hand: Point) -> Wire? {
  claim if result is some(wire) { wire.is_connected() and wire.allowance == @allowance }

  steps = @hand.distance_to(hand) / 4

  // The whole pull may fit where a smaller one doesn't, so the search below could miss it.
  if steps > 0 and @bent(hand) is some(wire) { return wire }

  shortfall =
    steps.partition_point(back => { @bent(hand.toward(@hand, F64(back) / F64(steps))) is none })

  if shortfall == steps { return none }
  @bent(hand.toward(@hand, F64(shortfall) / F64(steps)))
}

fn Grip.bent(self, hand: Point) -> Wire? {
  var points = List<Point>()
  for knot in @knots {
    give = @give_at(knot.along)
    point =
      knot.point.moved(give * F64(hand.x - @hand.x), give * F64(hand.y - @hand.y)).kept_in_dish()
    is_crowded = point.is_within(closest_knots, points.last() else first_terminal)
    if give == 0.0 or not is_crowded { points.push(point) }
  }

  var wire = try Wire.through(points, @allowance)
  wire.connect()
  wire
}

// How much of the pull a spot follows: all of it in the hand, and none far off or at a terminal.
fn Grip.give_at(self, along: Int) -> F64 {
  to_terminal = if along < @held { @held } else { @length - @held }
  reach = F64(min(pull_reach, to_terminal))
  distance = F64((along - @held).abs())
  if distance >= reach { 0.0 } else { (1.0 + (pi * distance / reach).cos()) / 2.0 }
}
