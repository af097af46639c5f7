// How far things have moved toward where the rules put them. Nothing is judged by this.
import ./liquid { sites }
import ./scene { Scene }
import ./spring { Spring }

pub data Motion { spikes: List<Spring> = List.filled(sites.size, Spring()) }

// A spike appears at a size that can be seen, and grows ever more slowly toward 1.
fn size_of(excess: Int) -> F64 {
  if excess <= 0 { 0.0 } else { 1.0 - 0.91 * (F64(-excess) / 135.0).exp() }
}

// Returns whether anything moved.
pub fn Motion.advance(edit self, goal: Scene, seconds: F64) -> Bool {
  var has_moved = false
  for i, edit spike in @spikes {
    target = if goal.is_on { size_of(goal.spikes[i]) } else { 0.0 }

    // Neighbors differ in stiffness, so the liquid bristles and doesn't rise as one slab.
    stiffness = 70.0 + F64(i * 37 % 80)
    if spike.chase(target, seconds, stiffness: stiffness) { has_moved = true }
  }

  has_moved
}
