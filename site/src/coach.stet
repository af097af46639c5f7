// The sentence that tells the player how things stand, and what to do next.
import ./puzzle { Outcome }
import ./scene { Scene }
import ./wire { Wire }

pub fn message(shown: Scene, has_false_start: Bool, is_workshop: Bool) -> Text {
  if shown.is_arranging and not shown.wire.is_connected() {
    return "Set out your beads and boats. Then choose Wire, and solve the puzzle."
  }

  if has_false_start {
    return "Start at the left terminal. The wire ends at the right one."
  }

  if shown.hint is not none and shown.wire.pieces.is_empty() {
    return "Follow the arrows, and go around each coil until the field is strong enough."
  }

  if not shown.wire.is_connected() { return while_laying(shown.wire) }
  if is_workshop and shown.outcome.beads.is_empty() {
    return "A puzzle needs a bead to lift. Choose Beads, and press on the dish."
  }

  if not shown.is_on and shown.is_arranging { return "Connected. Switch on to try your puzzle." }
  if not shown.is_on {
    return "Connected. Switch on, or drag the wire to reshape it."
  }

  if shown.outcome.beads.is_empty() { return "Loops raise peaks. Opposed strands cancel." }
  if shown.is_won() { return "Solved! Every bead is up, and every boat is calm." }
  if shown.is_arranging {
    return "{faults(shown.outcome)}. Move things, or choose Wire to reshape it."
  }

  "{faults(shown.outcome)}. Drag the wire to reshape it, or reel some in."
}

fn while_laying(laid: Wire) -> Text {
  if laid.pieces.is_empty() {
    return "Drag from the left terminal to lay wire under the dish."
  }

  if laid.is_running_out() { return "There's little more wire than it takes to get home." }
  "Let go on the right terminal to connect. Dots show where spikes will rise."
}

fn faults(outcome: Outcome) -> Text {
  down = outcome.beads.size - outcome.lifted_count()
  tipped = outcome.tipped_count()
  var parts = List<Text>()
  if down > 0 {
    parts.push(down.with_noun("bead is still down", "beads are still down"))
  }

  if tipped > 0 {
    parts.push(tipped.with_noun("boat has tipped", "boats have tipped"))
  }

  parts.join(", and ")
}
