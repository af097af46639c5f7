import ./dish { middle }
import ./puzzle { Bead, Boat, Outcome }
import ./wire { Wire }

test "only what the rules lift or tip is moved, and only while the current is on" {
  is_on = each(false, true)
  outcome = Outcome {
    beads: [
      Bead { spot: middle, strength: 150, is_lifted: false },
      Bead { spot: middle, strength: 151, is_lifted: true },
    ],
    boats: [
      Boat { spot: middle, strength: 60, is_tipped: false },
      Boat { spot: middle, strength: 61, is_tipped: true },
    ],
  }

  goal = Scene { wire: Wire(320), current: :forward, is_on, spikes: [0, 1], outcome, hint: none }
  var moving = Motion {}
  expect moving.advance(goal, 1.0) == is_on
  for springs in [moving.spikes, moving.beads, moving.boats] {
    expect springs[0].value == 0.0 and (springs[1].value > 0.05) == is_on
  }
}

test "a stronger field makes a taller spike" {
  for excess in 0..1000 { expect size_of(excess) < size_of(excess + 1) < 1.0 }
}

fn with_bead(spot: Point, is_on: Bool) -> Scene {
  outcome = Outcome { beads: [Bead { spot, strength: 151, is_lifted: true }], boats: [] }
  Scene { wire: Wire(320), current: :forward, is_on, spikes: [], outcome, hint: none }
}

test "a new level's bead isn't shown lifted just because the last one's was" {
  var moving = Motion {}
  _ = moving.advance(with_bead(middle, true), 1.0)
  expect moving.beads[0].value == 1.0
  _ = moving.advance(with_bead(Point(100, 0), false), 0.01)
  expect moving.beads[0].value == 0.0
}
