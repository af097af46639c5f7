// All that the picture shows of the game.
import ./field { Current }
import ./wire { Wire }

// `spikes` is what the wire does while it's switched on. While it's off, that's a forecast.
pub data Scene { wire: Wire, current: Current, is_on: Bool, spikes: List<Int> }
