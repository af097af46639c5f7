// All that the picture shows of the game.
import ./field { Current }
import ./puzzle { Outcome }
import ./wire { Wire }

// `spikes` and `outcome` are what the wire does while it's on. While it's off, they're a forecast.
pub data Scene {
  wire: Wire,
  current: Current,
  is_on: Bool,
  spikes: List<Int>,
  outcome: Outcome,
  hint: Wire?,
}

pub fn Scene.is_won(self) -> Bool { @is_on and @outcome.is_win() }
