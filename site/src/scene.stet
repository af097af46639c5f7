// All that the picture shows of the game.
import ./dish { Point }
import ./field { Current }
import ./puzzle { Bead, Boat, Outcome }
import ./wire { Wire }

// `spikes` and `outcome` are what the wire does while it's on. While it's off, they're a forecast.
pub data Scene {
  wire: Wire,
  current: Current,
  is_on: Bool,
  spikes: List<Int>,
  outcome: Outcome,
  hint: Wire?,
  // A press would move the beads and boats, and not the wire.
  is_arranging: Bool = false,
  chosen: Point? = none,
  // The chosen one is in the hand, and can't be put down where it is.
  is_misplaced: Bool = false,
}

pub fn Scene.is_won(self) -> Bool { @is_on and @outcome.is_win() }

// Where a bead comes to rest: at 1 on top of the spikes, or at 0 in the pool.
pub fn Scene.lift_of(self, bead: Bead) -> F64 {
  if @is_on and bead.is_lifted { 1.0 } else { 0.0 }
}

// How a boat comes to rest: at 1 on its side, or at 0 upright.
pub fn Scene.heel_of(self, boat: Boat) -> F64 {
  if @is_on and boat.is_tipped { 1.0 } else { 0.0 }
}
