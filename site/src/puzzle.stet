// What a wire does to the beads and the boats, and whether that wins.
import ./dish { Point }
import ./field { Current, Strength, strength_at, summed_strength }
import ./liquid { calm_limit, sites }
import ./wire { Wire }

// A boat needs calm liquid for this far around it.
pub const berth = 70

pub data Puzzle { beads: List<Point>, boats: List<Point>, threshold: Strength }

pub data Bead { spot: Point, strength: Strength, is_lifted: Bool }
pub data Boat { spot: Point, strength: Strength, is_tipped: Bool }

// How things stand while the current is on.
pub data Outcome { beads: List<Bead>, boats: List<Boat> }

fn judge_bead(wire: Wire, current: Current, spot: Point, threshold: Strength) -> Bead {
  claim result.spot == spot and result.strength == summed_strength(wire.pieces, current, spot)
  claim result.is_lifted == (result.strength > threshold)

  strength = strength_at(wire.pieces, current, spot)
  Bead { spot, strength, is_lifted: strength > threshold }
}

// A boat feels the strongest field at its own spot, or at any site in its berth.
fn judge_boat(wire: Wire, current: Current, spot: Point) -> Boat {
  claim result.spot == spot and is_strongest_among(sites, wire, current, spot, result.strength)
  claim result.is_tipped == not is_calm_around(wire, current, spot)
  claim result.is_tipped == (result.strength > calm_limit)

  var strength = strength_at(wire.pieces, current, spot)
  for at, site in sites {
    // So far, the reading is right for the sites that have been seen.
    invariant is_strongest_among(sites[..at], wire, current, spot, strength)

    if site.is_within(berth, spot) {
      strength = max(strength, strength_at(wire.pieces, current, site))
    }
  }

  Boat { spot, strength, is_tipped: strength > calm_limit }
}

// The reading is the field at the spot or at one of these places in its berth, and the field isn't
// stronger at any of them.
spec fn is_strongest_among(
  places: [Point],
  wire: Wire,
  current: Current,
  spot: Point,
  reading: Int,
) -> Bool {
  own = summed_strength(wire.pieces, current, spot)
  is_reached = reading == own or any place in places {
    place.is_within(berth, spot) and reading == summed_strength(wire.pieces, current, place)
  }

  is_reached and reading >= own and every place in places {
    if place.is_within(berth, spot) { reading >= summed_strength(wire.pieces, current, place) }
  }
}

spec fn is_calm_at(wire: Wire, current: Current, spot: Point) -> Bool {
  summed_strength(wire.pieces, current, spot) <= calm_limit
}

spec fn is_calm_around(wire: Wire, current: Current, spot: Point) -> Bool {
  is_calm_at(wire, current, spot) and every site in sites {
    if site.is_within(berth, spot) { is_calm_at(wire, current, site) }
  }
}

// Winning takes every bead, and no spike near any boat.
pub spec fn Puzzle.is_won_by(self, wire: Wire, current: Current) -> Bool {
  lifts_all = every spot in @beads { summed_strength(wire.pieces, current, spot) > @threshold }
  tips_none = every spot in @boats { is_calm_around(wire, current, spot) }
  @beads.size > 0 and lifts_all and tips_none
}

pub fn Puzzle.judge(self, wire: Wire, current: Current) -> Outcome {
  claim result.is_win() == @is_won_by(wire, current)

  // The beads and boats are the puzzle's own, in its order.
  claim result.beads.size == @beads.size and result.boats.size == @boats.size
  claim every i in 0..@beads.size { result.beads[i].spot == @beads[i] }
  claim every i in 0..@boats.size { result.boats[i].spot == @boats[i] }

  // Each bead is reported with the field at its own spot, and lifts only past the threshold.
  claim every i in 0..@beads.size {
    result.beads[i].strength == summed_strength(wire.pieces, current, @beads[i])
  }

  claim every bead in result.beads { bead.is_lifted == (bead.strength > @threshold) }

  // Each boat is reported with the strongest field in its own ring, and tips unless that's calm.
  claim every boat in result.boats {
    is_strongest_among(sites, wire, current, boat.spot, boat.strength)
  }

  claim every boat in result.boats { boat.is_tipped == (boat.strength > calm_limit) }
  claim every boat in result.boats {
    boat.is_tipped == not is_calm_around(wire, current, boat.spot)
  }

  Outcome {
    beads: @beads.map(spot => judge_bead(wire, current, spot, @threshold)),
    boats: @boats.map(spot => judge_boat(wire, current, spot)),
  }
}

// A dish with no beads is only for playing in, and can't be won.
pub fn Outcome.is_win(self) -> Bool {
  not @beads.is_empty()
    and @beads.all(bead => bead.is_lifted)
    and not @boats.any(boat => boat.is_tipped)
}

pub fn Outcome.lifted_count(self) -> Int { @beads.count(bead => bead.is_lifted) }

pub fn Outcome.tipped_count(self) -> Int { @boats.count(boat => boat.is_tipped) }

// Nobody wins with a spike standing inside a boat's ring.
pub proof fn a_win_has_no_spike_by_a_boat(
  puzzle: Puzzle,
  wire: Wire,
  current: Current,
  boat: Point,
  site: Int,
) {
  require puzzle.boats.has(boat) and 0 <= site < sites.size and sites[site].is_within(berth, boat)
  claim if puzzle.judge(wire, current).is_win() { liquid.spikes(wire.pieces, current)[site] == 0 }
}

// No boat is left upright with a spike standing inside its ring, whether or not the wire wins.
pub proof fn a_spike_tips_the_boat_beside_it(
  puzzle: Puzzle,
  wire: Wire,
  current: Current,
  site: Int,
) {
  require 0 <= site < sites.size
  claim every boat in puzzle.judge(wire, current).boats {
    if sites[site].is_within(berth, boat.spot) and liquid.spikes(wire.pieces, current)[site] > 0 {
      boat.is_tipped
    }
  }
}

// Reversing the current changes no reading, no bead and no boat, and so no verdict.
pub proof fn reversal_keeps_outcome(puzzle: Puzzle, wire: Wire) {
  claim puzzle.judge(wire, :forward) == puzzle.judge(wire, :backward)
  claim puzzle.is_won_by(wire, :forward) == puzzle.is_won_by(wire, :backward)

  prove every spot: Point {
    summed_strength(wire.pieces, :forward, spot) == summed_strength(wire.pieces, :backward, spot)
  } by {
    field.reversal_keeps_strength(wire.pieces, spot)
  }
}
