// How far things have moved toward where the rules put them. Nothing is judged by this.
import ./dish { Point }
import ./scene { Scene }
import ./spring { Spring }

pub data Motion {
  spikes: List<Spring> = [],
  beads: List<Spring> = [],
  boats: List<Spring> = [],
  bead_spots: List<Point> = [],
}

// A spike appears at a size that can be seen, and grows ever more slowly toward 1.
pub fn size_of(excess: Int) -> F64 {
  if excess <= 0 { 0.0 } else { 1.0 - 0.91 * (F64(-excess) / 135.0).exp() }
}

// Returns whether anything moved.
pub fn Motion.advance(edit self, goal: Scene, seconds: F64) -> Bool {
  // A new level's beads and boats start at rest, while the last one's spikes sink.
  bead_spots = goal.outcome.beads.map(bead => bead.spot)
  if bead_spots != @bead_spots { self = Motion { spikes: @spikes, bead_spots } }

  power = if goal.is_on { 1.0 } else { 0.0 }
  sizes = goal.spikes.map(excess => power * size_of(excess))
  lifts = goal.outcome.beads.map(bead => goal.lift_of(bead))
  heels = goal.outcome.boats.map(boat => goal.heel_of(boat))
  spikes_moved = chase_all(edit @spikes, sizes, seconds)
  beads_moved = chase_all(edit @beads, lifts, seconds)
  boats_moved = chase_all(edit @boats, heels, seconds)
  spikes_moved or beads_moved or boats_moved
}

fn chase_all(edit springs: List<Spring>, targets: [F64], seconds: F64) -> Bool {
  if springs.size != targets.size { springs = List.filled(targets.size, Spring()) }
  var has_moved = false
  for i, edit spring in springs {
    // Neighbors differ in stiffness, so the liquid bristles and doesn't rise as one slab.
    stiffness = 70.0 + F64(i * 37 % 80)
    if spring.chase(targets[i], seconds, stiffness: stiffness) { has_moved = true }
  }

  has_moved
}
