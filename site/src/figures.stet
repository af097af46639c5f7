// The shape of a bead and of a boat, and where each is in the picture. Painting, picking up and
// placing the tags all go by these.
import ./camera { project }
import ./gloss
import ./layout { Box }
import ./liquid { calm_limit }
import ./motion
import ./puzzle { Bead, Boat }

pub const bead_radius = 36.0

// How far an upright boat's middle is above its keel.
pub const boat_middle = 37.0

// The faces of a folded boat from back to front, each with its shade of paper and its corners.
pub const folds: List<(Text, List<(Int, Int)>)> = [
  ("#8f887a", [(-84, -40), (84, -40), (0, -14)]),
  ("#fffdf6", [(0, -88), (-46, -28), (0, -20)]),
  ("#d9d3c4", [(0, -88), (46, -28), (0, -20)]),
  ("#efe9da", [(-84, -40), (0, -24), (-48, 14)]),
  ("#b9b2a1", [(84, -40), (0, -24), (48, 14)]),
  ("#ddd6c5", [(-48, 14), (0, -24), (48, 14)]),
  ("#3f9a98", [(-56, 2), (56, 2), (48, 14), (-48, 14)]),
]

fn spike_tops(strength: Int) -> F64 { gloss.summit_of(motion.size_of(strength - calm_limit)) }

// `lift` runs from 0, in the pool, to 1, on top of the spikes.
pub fn middle_of(bead: Bead, lift: F64) -> (F64, F64) {
  project(bead.spot, altitude: 14.0 + lift * (spike_tops(bead.strength) + 14.0))
}

pub fn radius_at(lift: F64) -> F64 { bead_radius + 6.0 * lift }

// Where a boat's keel is in the picture, and how far it's turned about there. `heel` runs from 0,
// upright, to 1, thrown on its side by the spikes.
pub fn pose_of(boat: Boat, heel: F64) -> (F64, F64, F64) {
  (x, y) = project(boat.spot, altitude: heel * (0.6 * spike_tops(boat.strength) + 60.0))
  (x, y, if boat.spot.x < 0 { -1.9 * heel } else { 1.9 * heel })
}

// Where a bead is in the picture, with a little room around it.
pub fn bead_box(bead: Bead, lift: F64) -> Box {
  (x, y) = middle_of(bead, lift)
  Box { x, y, width: 2.0 * bead_radius + 24.0, height: 2.0 * bead_radius + 24.0 }
}

// Where an upright boat's folds are in the picture.
pub fn boat_box(boat: Boat) -> Box {
  (x, y) = project(boat.spot)
  Box { x, y: y - boat_middle, width: 168.0, height: 102.0 }
}
