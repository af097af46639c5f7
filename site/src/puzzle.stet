// What a wire does to the beads and the boats, and whether that wins.
import ./dish { Point }
import ./field { Current, Strength, strength_at, summed_strength }
import ./liquid { calm_limit, sites }
import ./wire { Wire }

// A boat needs calm liquid for this far around it.
pub const berth = 70

pub data Puzzle { beads: List<Point>, boats: List<Point>, threshold: Strength }

pub data Bead { spot: Point, strength: Strength, is_lifted: Bool }
pub data Boat { spot: Point, strength: Strength, is_tipped: Bool }

// How things stand while the current is on.
pub data Outcome { beads: List<Bead>, boats: List<Boat> }

fn judge_bead(wire: Wire, current: Current, spot: Point, threshold: Strength) -> Bead {
  claim result.strength == summed_strength(wire.pieces, current, spot)
  claim result.is_lifted == (result.strength > threshold)

  strength = strength_at(wire.pieces, current, spot)
  Bead { spot, strength, is_lifted: strength > threshold }
}

// A boat feels the strongest field at its own spot, or at any site in its berth.
fn judge_boat(wire: Wire, current: Current, spot: Point) -> Boat {
  claim result.is_tipped == not is_calm_around(wire, current, spot)
  claim result.is_tipped == (result.strength > calm_limit)

  var strength = strength_at(wire.pieces, current, spot)
  for at, site in sites {
    invariant (strength <= calm_limit)
      == (is_calm_at(wire, current, spot) and every seen in sites[..at] {
        if seen.is_within(berth, spot) { is_calm_at(wire, current, seen) }
      })

    if site.is_within(berth, spot) {
      strength = max(strength, strength_at(wire.pieces, current, site))
    }
  }

  Boat { spot, strength, is_tipped: strength > calm_limit }
}

spec fn is_calm_at(wire: Wire, current: Current, spot: Point) -> Bool {
  summed_strength(wire.pieces, current, spot) <= calm_limit
}

spec fn is_calm_around(wire: Wire, current: Current, spot: Point) -> Bool {
  is_calm_at(wire, current, spot) and every site in sites {
    if site.is_within(berth, spot) { is_calm_at(wire, current, site) }
  }
}

pub fn Puzzle.judge(self, wire: Wire, current: Current) -> Outcome {
  // Winning takes every bead, and no spike near any boat.
  spec lifts_all = every spot in @beads { summed_strength(wire.pieces, current, spot) > @threshold }
  spec tips_none = every spot in @boats { is_calm_around(wire, current, spot) }
  claim result.is_win() == (@beads.size > 0 and lifts_all and tips_none)

  // Each bead is reported with the field at its own spot, and lifts only past the threshold.
  claim result.beads.size == @beads.size and result.boats.size == @boats.size
  claim every i in 0..@beads.size {
    result.beads[i].strength == summed_strength(wire.pieces, current, @beads[i])
  }

  claim every bead in result.beads { bead.is_lifted == (bead.strength > @threshold) }

  Outcome {
    beads: @beads.map(spot => judge_bead(wire, current, spot, @threshold)),
    boats: @boats.map(spot => judge_boat(wire, current, spot)),
  }
}

// A dish with no beads is only for playing in, and can't be won.
pub fn Outcome.is_win(self) -> Bool {
  not @beads.is_empty()
    and @beads.all(bead => bead.is_lifted)
    and not @boats.any(boat => boat.is_tipped)
}

pub fn Outcome.lifted_count(self) -> Int { @beads.count(bead => bead.is_lifted) }

pub fn Outcome.tipped_count(self) -> Int { @boats.count(boat => boat.is_tipped) }

// Nobody wins with a spike standing inside a boat's ring.
pub proof fn a_win_has_no_spike_by_a_boat(
  puzzle: Puzzle,
  wire: Wire,
  current: Current,
  boat: Point,
  site: Int,
) {
  require puzzle.boats.has(boat) and 0 <= site < sites.size and sites[site].is_within(berth, boat)
  claim if puzzle.judge(wire, current).is_win() { liquid.spikes(wire.pieces, current)[site] == 0 }
}
